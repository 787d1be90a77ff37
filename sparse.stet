// Sends only the largest changes in a big vector, and carries the rest forward, so that a small
// change is delayed but never lost.
//
// Values are fixed-point numbers in an Int, at whatever scale the caller chooses. The package does
// no input or output: it makes bytes and reads them, and the caller moves them.

pub module

import ./core/budget
import ./core/format
import ./core/frame
import ./core/greeting
import ./core/receipt
import ./core/receiver
import ./core/rounding
import ./core/sender
import ./core/sides
import ./core/vector
import ./core/wire

// One worker's side, which has `add`, `send` and `settle`.
pub type Sender = sender.Sender

// The side that adds up the messages of any number of Senders, with `merge` and `reject`.
pub type Receiver = receiver.Receiver

// What `send` returns: the bytes to send, and their id.
pub type Message = sides.Message

// How many significant bits of a value are sent, from 1 to 16. The other bits stay behind.
pub type Precision = rounding.Precision

// A Sender's id, and the message's number among those that it has sent.
pub type MessageId = wire.MessageId

// A Receiver's final verdict on one message. It has `encode` and `decode`, to cross a network.
pub type Receipt = receipt.Receipt
pub type Verdict = receipt.Verdict

// A Receiver's answer to a greeting: `sender_behind`, `receiver_behind` or `in_step`. It has
// `encode` and `decode` too.
pub type Answer = greeting.Answer

// An Answer for crossing a network, with `encode` and `decode`. It says which greeting it's for, so
// `Sender.answer_in` can tell if it's out of date.
pub type Reply = greeting.Reply

pub type Damaged = frame.Damaged
pub type LimitTooSmall = budget.LimitTooSmall
pub type Overflow = vector.Overflow
pub type WrongDimension = vector.WrongDimension
pub type NeverSent = sender.NeverSent
pub type WrongMessage = sender.WrongMessage

// Reads a message's id, so that a caller can decide whether to merge it or reject it.
pub fn id_of(bytes: [u8]) -> MessageId fails Damaged {
  claim succeeds == format.has_header(bytes)
  claim if succeeds { result.is_on(bytes) }
  claim never panics

  wire.id_of(bytes)
}
