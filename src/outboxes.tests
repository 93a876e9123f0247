// The relay's proofs end where a message is posted. This covers the rest of its way out.
type Peer = ann | bob

table Burst | size: Size {
  one       | 1
  few       | 3
  just_fits | 64
  too_many  | 65
}

type Step = post(Peer, Burst) | take_messages(Peer) | reconnect(Peer)

test "an outbox gives out just what was posted to it, once and in order" (steps: List<Step>) {
  var outboxes = Outboxes(), posted_count = 0
  var ids = [outboxes.open(), outboxes.open()], model = List.filled(2, List<Message>())
  for step in steps {
    match step {
      :post(peer, burst) => {
        id = ids[Int(peer)]
        was_empty = model[Int(peer)].is_empty()
        for _ in 0..burst.size {
          posted_count += 1
          message = Message.reply("t{posted_count}", :timeout)
          outboxes.post(id, message)
          model[Int(peer)].push(message)
        }

        expect outboxes.take_to_wake() == List.filled(Int(was_empty), id)
      }
      :take_messages(peer) => {
        edit unsent = model[Int(peer)]
        taken = outboxes.take_messages(ids[Int(peer)])
        expect taken == unsent.first_items(max_taken)
        unsent.remove_range(0, taken.size)
      }
      :reconnect(peer) => {
        outboxes.close(ids[Int(peer)])
        ids[Int(peer)] = outboxes.open()
        model[Int(peer)].clear()
      }
    }

    for index, id in ids {
      expect outboxes.has_messages(id) == not model[index].is_empty()
    }
  }
}
