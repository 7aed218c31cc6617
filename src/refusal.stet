// Why a request wasn't carried out.
import error

// Why a well-formed request was refused. The client gets "ERR" and the case's name, or "EMPTY".
pub type Refusal =
  | no_queue              // There's no queue with that name.
  | too_many_queues       // The server has as many queues as it allows.
  | no_dead_letter_queue  // There's no queue with the name that was given for dead letters.
  | dead_letter_cycle     // The queue's dead letters would come back to it.
  | in_use                // A message or another queue still needs the queue.
  | empty                 // The queue has no visible message.
  | no_message            // The handle's message has been deleted, or never existed.
  | stale_handle          // The handle isn't the message's latest, or it has released it.
  | full                  // The server has no room for another message.
  | unavailable           // The receiver had to leave the line before its turn came.

// The state machine reports its failures by HTTP's statuses.
const insufficient_storage = 507

// Whether the engine failed because the disk or the memory is full.
pub fn is_out_of_room(failure: error.Error) -> Bool { failure.status == insufficient_storage }
