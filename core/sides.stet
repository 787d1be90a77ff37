// The two sides: a Sender holds a worker's remainder, and a Receiver adds up messages.

import ./budget { Budget, LimitTooSmall }
import ./choice
import ./contents { Contents }
import ./density { Density }
import ./divisor { Divisor }
import ./floor
import ./format { amount_in }
import ./frame { Damaged }
import ./greeting { Answer, Greeting, Reply }
import ./history { History }
import ./packed { Packed }
import ./receipt { Receipt, Verdict }
import ./rounding { Precision }
import ./saves { SavedReceiver, SavedSender }
import ./sealed
import ./select { Shortlist }
import ./vector { Overflow, fits_in_int }
import ./wire { Header, MessageId }

// An update, a message or a save is for a vector of another length.
pub data WrongDimension { expected: Size, found: Size }

WrongDimension is Shown {
  fn text(self) -> Text {
    "expected a vector of length {@expected}, but found one of {@found}"
  }
}

// A receipt is for a message that this Sender never sent.
pub data NeverSent { id: MessageId }

NeverSent is Shown {
  fn text(self) -> Text {
    "message {@id.sequence} of sender {@id.sender} wasn't sent from here"
  }
}

// A logged message is another Sender's, or skips a number.
pub data WrongMessage { expected: MessageId, found: MessageId }

WrongMessage is Shown {
  fn text(self) -> Text {
    "expected message {@expected.sequence} of sender {@expected.sender}, "
      + "but found message {@found.sequence} of sender {@found.sender}"
  }
}

// Only the bytes need to be sent, since the id is in them too.
pub data Message { id: MessageId, bytes: List<u8> }

// One worker's side. It can't be copied, since two copies would give different messages the same
// id.
pub unique type Sender {
  pub readonly id: u64,
  pub readonly precision: Precision,
  pub readonly remainder: List<Int>,  // What has been submitted and is still held.
  next_sequence: Size,
  in_flight: Map<Size, List<u8>>,  // The bytes of each message, by its sequence.

  // The rest are only here for speed.
  last_density: Density = density.typical,
  forecast: Forecast? = none,
  adds_since_send: Size = 0,
  shortlist: Shortlist? = none,  // Anything that changes the remainder has to replace this.
}
  // What's in flight under an id is an undamaged message that has that id.
  claim every sequence, bytes in @in_flight {
    sequence < @next_sequence
      and Header { id: MessageId { sender: @id, sequence }, dimension: @remainder.size }.is_on(
        bytes
      )
      and format.entries_in(bytes) is not none
  }

  claim every pub method {
    @id == old @id and @precision == old @precision and @remainder.size == old @remainder.size
  }

  claim every pub method except [send, catch_up] { @next_sequence == old @next_sequence }
  claim select.is_current(@shortlist, @remainder)

// The next send will probably come after as many adds as the last did, and have the same limit.
data Forecast { adds: Size, byte_limit: Size }

// No other Sender may ever use this id with the same Receiver, since its messages would be taken
// for copies of this one's. To carry on after a restart, use `restore`.
pub fn Sender.new(id: u64, dimension: Size, precision: Precision = 4) -> Sender {
  claim result.remainder.size == dimension
  claim every i in 0..dimension { result.remainder[i] == 0 and result.in_flight_at(i) == 0 }
  claim result.id == id and result.precision == precision and result.sent_count() == 0

  var remainder = List.filled(dimension, 0)
  vector.touch_pages(edit remainder)
  Sender { id, precision, remainder, next_sequence: 0, in_flight: Map() }
}

// Adds an update to the remainder.
pub fn Sender.add(edit self, update: [Int]) fails WrongDimension | Overflow {
  claim succeeds
    == (update.size == old @remainder.size and every i, change in update {
      Int.min_value() <= (old @remainder)[i] + change <= Int.max_value()
    })

  claim if succeeds {
    every i, held in @remainder { held == (old @remainder)[i] + update[i] }
  }

  claim if fails { @remainder == old @remainder }
  claim identical(@in_flight, old @in_flight)
  claim never panics
  claim terminates

  if update.size != @remainder.size {
    fail WrongDimension { expected: @remainder.size, found: update.size }
  }

  // If a send is likely to come next, this pass over the remainder saves it from making one.
  if @forecast is some(next) and next.adds == @adds_since_send + 1 {
    wanted = @last_density.count_for(next.byte_limit, update.size)
    cutoff = floor.estimate(@remainder, wanted, update)
    @shortlist = select.add_and_shortlist(edit @remainder, update, cutoff)
  } else {
    vector.add_dense(edit @remainder, update)
    @shortlist = none
  }

  @adds_since_send = Size.of(@adds_since_send + 1) else 0  // It's only a hint.
}

// Moves as many of the largest entries as fit into a message, which is in flight until it's
// settled. Returns none if the remainder is all zeros.
pub fn Sender.send(edit self, byte_limit: Size) -> Message? fails LimitTooSmall {
  // Nothing is lost or invented.
  claim every i, held in @remainder {
    held + @in_flight_at(i) == (old @remainder)[i] + (old self).in_flight_at(i)
  }

  // The bytes have a new id, and are just what's put in flight under it.
  claim if succeeds and result is some(message) {
    message.id == MessageId { sender: @id, sequence: old @next_sequence }
      and @next_sequence == old @next_sequence + 1
      and not (old @in_flight).has(message.id.sequence)
      and @in_flight.get(message.id.sequence) == message.bytes
      and every other: Size {
        other == message.id.sequence or @in_flight.get(other) == (old @in_flight).get(other)
      }
  } else {
    @remainder == old @remainder
      and identical(@in_flight, old @in_flight)
      and @next_sequence == old @next_sequence
  }

  // They hold just what left the remainder, which is some of its entries, rounded.
  claim if succeeds and result is some(message) {
    every i, held in old @remainder {
      sent = amount_in(message.bytes, i)
      @remainder[i] == held - sent and (sent == 0 or sent == rounding.rounded(held, @precision))
    }
  }

  // No unsent entry is larger than one that's sent.
  claim if succeeds and result is some(message) {
    every i, chosen in old @remainder {
      every j, unsent in old @remainder {
        if amount_in(message.bytes, i) != 0 and amount_in(message.bytes, j) == 0 {
          max(unsent, -unsent) <= max(chosen, -chosen)
        }
      }
    }
  }

  claim if succeeds and result is some(message) { message.bytes.size <= byte_limit }

  // If anything is held, some of it is sent, unless the limit is too small for one entry.
  claim (succeeds and result is none) == every held in old @remainder { held == 0 }
  claim if fails LimitTooSmall { needed } { byte_limit < needed <= 46 }
  claim if succeeds and result is some(message) {
    any i in 0..@remainder.size { amount_in(message.bytes, i) != 0 }
  }

  claim never panics except [out_of_ids]
  claim terminates

  sequence = @next_sequence
  next_sequence = Size.of(sequence + 1) else out_of_ids()
  if @adds_since_send > 0 { @forecast = Forecast { adds: @adds_since_send, byte_limit } }
  @adds_since_send = 0

  header = Header { id: MessageId { sender: @id, sequence }, dimension: @remainder.size }
  allowed = Budget { header, precision: @precision, limit: byte_limit }
  chosen = try allowed.choose(@remainder, edit @last_density, @shortlist.take())
  proof choice.count_has_entry(chosen.shares, @remainder.size)
  prove every i, held in @remainder {
    held != 0 or not choice.have(chosen.shares, @remainder.size, i)
  } by {
    unfold chosen.scale.fits(held)
  }

  message = Message { id: header.id, bytes: chosen.move_out(edit @remainder, header) }
  @in_flight[sequence] = message.bytes
  @next_sequence = next_sequence
  message
}

// At a message a microsecond, this would take 2,000 years.
fn out_of_ids() -> never { panic("a Sender has sent 2^56 messages") }

// Forgets a message that was merged, or returns a rejected one to the remainder. A receipt that
// comes again does nothing. After an Overflow the message is still in flight, so send more, and try
// again.
pub fn Sender.settle(edit self, answer: Receipt) fails NeverSent | Overflow {
  // A receipt is only refused if it's for a message that was never sent, or can't be returned yet.
  claim (fails NeverSent) == not (old self).has_sent(answer.id)
  claim (fails Overflow)
    == ((old self).has_sent(answer.id)
      and answer.verdict is :rejected
      and any i, held in old @remainder {
        not fits_in_int(held + (old self).sent_at(answer.id.sequence, i))
      })

  claim if succeeds {
    every i, held in @remainder {
      @in_flight_at(i) == (old self).in_flight_at(i) - (old self).sent_at(answer.id.sequence, i)
        and held
          == (old @remainder)[i]
            + if answer.verdict is :rejected {
              (old self).sent_at(answer.id.sequence, i)
            } else {
              0
            }
    }
  }

  // Only the first rejection of a message moves anything.
  claim if answer.verdict is :merged or not (old @in_flight).has(answer.id.sequence) {
    @remainder == old @remainder
  }

  claim every other: Size {
    other == answer.id.sequence or @in_flight.get(other) == (old @in_flight).get(other)
  }

  claim if succeeds {
    answer.id.sender == @id and not @in_flight.has(answer.id.sequence)
  }

  claim if fails { identical(self, old self) }
  claim never panics
  claim terminates

  sequence = answer.id.sequence
  if answer.id.sender != @id or sequence >= @next_sequence { fail NeverSent { id: answer.id } }
  sent = @in_flight.get(sequence) else return
  if answer.verdict is :rejected {
    own_contents(sent, @remainder.size).add_to(edit @remainder)
    @shortlist = none
  }

  _ = @in_flight.swap_remove(sequence)
}

// Returns the ids of the messages in flight, oldest first.
pub fn Sender.unsettled(self) -> List<MessageId> {
  claim every id: MessageId {
    result.has(id) == (id.sender == @id and @in_flight.has(id.sequence))
  }

  @in_flight.keys().sorted().map(sequence => MessageId { sender: @id, sequence })
}

// Returns a message that's in flight, with the same bytes as before. Use it when no receipt comes.
pub fn Sender.resend(self, id: MessageId) -> Message? {
  claim (result is not none) == (id.sender == @id and @in_flight.has(id.sequence))
  claim if result is some(message) {
    message.id == id and @in_flight.get(id.sequence) == message.bytes
  }

  if id.sender != @id { return none }
  Message { id, bytes: try @in_flight.get(id.sequence) }
}

// Returns its state as bytes, for the caller to store.
pub fn Sender.save(self) -> List<u8> {
  claim any state: SavedSender {
    sealed.holds(result, :sender_save, state) and @is_saved_as(state) and state.owns_messages()
  }

  claim never panics
  claim terminates

  saved = SavedSender {
    id: @id,
    precision: @precision,
    remainder: Packed(@remainder),
    next_sequence: @next_sequence,
    in_flight: copy @in_flight,
  }

  sealed.encode(saved, :sender_save)
}

// Returns the Sender that was saved. The old one mustn't be used again.
pub fn Sender.restore(bytes: [u8], dimension: Size) -> Sender fails Damaged | WrongDimension {
  claim frame.is_sealed(bytes, :sender_save) or fails Damaged
  claim every state: SavedSender {
    if sealed.holds(bytes, :sender_save, state) {
      if state.remainder.dimension != dimension {
        fails WrongDimension
      } else if state.remainder.is_whole() and state.owns_messages() {
        succeeds and result.is_saved_as(state)
      } else {
        fails Damaged
      }
    }
  }

  claim if succeeds { result.remainder.size == dimension }
  claim never panics
  claim terminates

  saved = sealed.decode<SavedSender>(bytes, :sender_save)
  remainder = unpack(saved.remainder, dimension)
  saved.check_messages()
  Sender {
    id: saved.id,
    precision: saved.precision,
    remainder,
    next_sequence: saved.next_sequence,
    in_flight: saved.in_flight,
  }
}

spec fn Sender.is_saved_as(self, saved: SavedSender) -> Bool {
  saved.id == @id
    and saved.precision == @precision
    and saved.remainder.holds(@remainder)
    and saved.next_sequence == @next_sequence
    and saved.in_flight.entry_list() == @in_flight.entry_list()
}

// A save is always accepted, and gives back all of the state. With another dimension, it's refused.
pub proof fn Sender.is_restored(self, other: Size) {
  require other != @remainder.size

  claim Sender.restore(@save(), @remainder.size).has_state_of(self)
  claim Sender.restore(@save(), other) fails WrongDimension
}

// Whether the two differ only in the fields that are there for speed.
pub spec fn Sender.has_state_of(self, other: Sender) -> Bool {
  @id == other.id
    and @precision == other.precision
    and @remainder == other.remainder
    and @next_sequence == other.next_sequence
    and @in_flight.entry_list() == other.in_flight.entry_list()
}

// Takes a message that was sent and logged after this Sender's save, and puts it back in flight.
// One with an earlier number does nothing, so a whole log can be replayed.
pub fn Sender.catch_up(edit self, bytes: [u8])
    fails Damaged | WrongMessage | WrongDimension | Overflow {
  spec next = old @next_sequence

  // Nothing is lost or invented.
  claim every i, held in @remainder {
    held + @in_flight_at(i) == (old @remainder)[i] + (old self).in_flight_at(i)
  }

  claim if succeeds and format.sequence_in(bytes) == next {
    @next_sequence == next + 1
      and @in_flight.get(next) == bytes
      and (every other: Size {
        other == next or @in_flight.get(other) == (old @in_flight).get(other)
      })
      and every i, held in @remainder { held == (old @remainder)[i] - amount_in(bytes, i) }
  } else {
    identical(self, old self)
  }

  // Each refusal has its reason, so any other message is accepted.
  claim if not format.has_header(bytes) {
    fails Damaged
  } else if format.sender_in(bytes) != @id or format.sequence_in(bytes) > next {
    fails WrongMessage { expected, .. } and expected == MessageId { sender: @id, sequence: next }
  } else if format.sequence_in(bytes) < next {
    succeeds
  } else if format.dimension_in(bytes) != @remainder.size {
    fails WrongDimension
  } else if format.entries_in(bytes) is none or next == 1 << 56 {
    fails Damaged
  } else if any i, held in old @remainder { not fits_in_int(held - amount_in(bytes, i)) } {
    fails Overflow
  } else {
    succeeds
  }

  claim never panics
  claim terminates

  opened = wire.open(bytes)
  Header { id, dimension } = opened.header
  if id.sender == @id and id.sequence < @next_sequence { return }
  next_id = MessageId { sender: @id, sequence: @next_sequence }
  if id != next_id { fail WrongMessage { expected: next_id, found: id } }
  if dimension != @remainder.size {
    fail WrongDimension { expected: @remainder.size, found: dimension }
  }

  next_sequence = Size.of(id.sequence + 1) else fail Damaged {}  // `send` never uses the last id.
  opened.contents().subtract_from(edit @remainder)
  @shortlist = none
  @adds_since_send = 0
  @in_flight[id.sequence] = bytes
  @next_sequence = next_sequence
}

// Returns bytes for `Receiver.reply`, which says whether the two sides fit together.
pub fn Sender.greeting(self) -> List<u8> {
  claim any said: Greeting {
    sealed.holds(result, :greeting, said)
      and said.sender == @id
      and said.next_sequence == @next_sequence
      and every sequence: Size { said.in_flight.has(sequence) == @in_flight.has(sequence) }
  }

  claim never panics
  claim terminates

  in_flight = Set.of(@in_flight.keys().sorted())
  sealed.encode(Greeting { sender: @id, next_sequence: @next_sequence, in_flight }, :greeting)
}

// Returns none if the reply is to another Sender's greeting, or to one from before this Sender's
// newest message. That message may have overtaken the greeting, and made the Sender look behind.
pub fn Sender.answer_in(self, reply: Reply) -> Answer? {
  claim result == reply.answer_for(@id, @next_sequence)
  claim never panics
  claim terminates

  if reply.sender == @id and reply.next_sequence == @next_sequence { reply.answer } else { none }
}

// What the messages in flight hold for one coordinate.
pub spec fn Sender.in_flight_at(self, position: Int) -> Int {
  @in_flight.values().sum(bytes => amount_in(bytes, position))
}

// How many messages it has made, which is also the next one's sequence.
pub spec fn Sender.sent_count(self) -> Int { @next_sequence }

// The bytes that are in flight under one of its sequences.
pub spec fn Sender.bytes_in_flight(self, sequence: Size) -> List<u8>? { @in_flight.get(sequence) }

// What one message holds for a coordinate, or 0 if it isn't in flight.
spec fn Sender.sent_at(self, sequence: Size, position: Int) -> Int {
  if @in_flight.get(sequence) is some(bytes) { amount_in(bytes, position) } else { 0 }
}

spec fn Sender.has_sent(self, id: MessageId) -> Bool {
  id.sender == @id and id.sequence < @next_sequence
}

fn own_contents(bytes: [u8], dimension: Size) -> Contents {
  claim result.is_for(dimension) and format.entries_in(bytes) == some(result.meaning)

  opened = wire.open(bytes) catch _ { unreadable() }
  if opened.header.dimension != dimension { unreadable() }
  opened.contents() catch _ { unreadable() }
}

fn unreadable() -> never { panic("a Sender can't read a message of its own") }

// Adds up the messages of any number of Senders. It can't be copied, since two copies could give
// one message different verdicts.
pub unique type Receiver {
  pub readonly total: List<Int>,  // The sum of what has been merged and not yet taken.
  histories: Map<u64, History>,
  is_untouched: Bool = true,  // Whether the total's memory is still unused.
}
  claim if @is_untouched {
    every sum in @total { sum == 0 }
  }
  claim every pub method { @total.size == old @total.size }

  // A verdict is final.
  claim every pub method {
    every id: MessageId {
      (old self).verdict(id) is none or @verdict(id) == (old self).verdict(id)
    }
  }

pub fn Receiver.new(dimension: Size) -> Receiver {
  claim result.total.size == dimension and every sum in result.total { sum == 0 }
  claim every id: MessageId { result.verdict(id) is none }

  Receiver { total: List.filled(dimension, 0), histories: Map() }
}

// Adds a message to the total, unless it already has a verdict, and returns the receipt for its
// Sender. If this fails, the message gets no verdict, so it can still be merged or rejected.
pub fn Receiver.merge(edit self, bytes: [u8]) -> Receipt fails Damaged | WrongDimension | Overflow {
  claim if succeeds {
    result.id == id_of(bytes)
      and result.verdict == ((old self).verdict(result.id) else :merged)
      and @verdict(result.id) == result.verdict
  }

  claim if succeeds and (old self).verdict(result.id) is none {
    every i, sum in @total { sum == (old @total)[i] + amount_in(bytes, i) }
  }

  claim if succeeds and (old self).verdict(result.id) is not none { @total == old @total }
  claim if fails { @total == old @total }

  // Each refusal has its reason, so any other message is accepted.
  claim if not format.has_header(bytes) {
    fails Damaged
  } else if (old self).verdict(id_of(bytes)) is not none {
    succeeds
  } else if format.dimension_in(bytes) != old @total.size {
    fails WrongDimension
  } else if format.entries_in(bytes) is none {
    fails Damaged
  } else if any i, sum in old @total { not fits_in_int(sum + amount_in(bytes, i)) } {
    fails Overflow
  } else {
    succeeds
  }

  claim every id: MessageId {
    (succeeds and id == result.id) or @verdict(id) == (old self).verdict(id)
  }

  // No bytes can crash a receiver, or hang it.
  claim never panics
  claim terminates

  opened = wire.open(bytes)
  Header { id, dimension } = opened.header
  if @verdict(id) is some(verdict) { return Receipt { id, verdict } }
  if dimension != @total.size {
    fail WrongDimension { expected: @total.size, found: dimension }
  }

  found = opened.contents()
  if @is_untouched and found.positions.offsets.size >= @total.size / vector.page_length {
    vector.touch_pages(edit @total)
  }

  @is_untouched = false
  found.add_to(edit @total)
  @histories.get_or_insert(id.sender, History()).record(id.sequence, :merged)
  Receipt { id, verdict: :merged }
}

// Refuses a message for good, whether or not it has arrived, so that its Sender can take it back.
// If it has already been merged, it's too late, and the receipt says so.
pub fn Receiver.reject(edit self, id: MessageId) -> Receipt {
  claim result.id == id and result.verdict == ((old self).verdict(id) else :rejected)
  claim @verdict(id) == result.verdict and @total == old @total
  claim every other: MessageId { other == id or @verdict(other) == (old self).verdict(other) }
  claim never panics

  if @verdict(id) is some(verdict) { return Receipt { id, verdict } }
  @histories.get_or_insert(id.sender, History()).record(id.sequence, :rejected)
  Receipt { id, verdict: :rejected }
}

// Returns none for a message that hasn't been merged or rejected.
pub fn Receiver.verdict(self, id: MessageId) -> Verdict? {
  (try @histories.get(id.sender)).verdict(id.sequence)
}

// Returns the total, and starts it again from zero. The verdicts are kept.
pub fn Receiver.take_total(edit self) -> List<Int> {
  claim result == old @total
  claim every sum in @total { sum == 0 }
  claim every id: MessageId { @verdict(id) == (old self).verdict(id) }

  @is_untouched = true
  replace(edit @total, List.filled(@total.size, 0))
}

// Returns the total divided by the number of workers, rounded toward zero. What the division leaves
// over stays in the total for the next round, so that it isn't lost. The verdicts are kept.
pub fn Receiver.take_average(edit self, workers: Int) -> List<Int> {
  require workers >= 1

  claim result.size == @total.size and every i, sum in old @total { result[i] == sum / workers }

  // Nothing is lost or invented, and less than one for each worker has to wait.
  claim every i, sum in old @total { result[i] * workers + @total[i] == sum }
  claim every left in @total { -workers < left < workers }

  // For one worker, it's the same as `take_total`.
  claim if workers == 1 {
    result == old @total and every sum in @total { sum == 0 }
  }

  claim every id: MessageId { @verdict(id) == (old self).verdict(id) }
  claim never panics
  claim terminates

  if workers == 1 or @is_untouched { return @take_total() }
  vector.divide(edit @total, Divisor(workers))
}

// Returns its state as bytes, for the caller to store.
pub fn Receiver.save(self) -> List<u8> {
  claim any state: SavedReceiver {
    sealed.holds(result, :receiver_save, state) and @is_saved_as(state)
  }

  claim never panics
  claim terminates

  sealed.encode(SavedReceiver { total: Packed(@total), histories: @histories }, :receiver_save)
}

// Returns the Receiver that was saved. The old one mustn't be used again.
pub fn Receiver.restore(bytes: [u8], dimension: Size) -> Receiver fails Damaged | WrongDimension {
  claim frame.is_sealed(bytes, :receiver_save) or fails Damaged
  claim every state: SavedReceiver {
    if sealed.holds(bytes, :receiver_save, state) {
      if state.total.dimension != dimension {
        fails WrongDimension
      } else if state.total.is_whole() {
        succeeds and result.is_saved_as(state)
      } else {
        fails Damaged
      }
    }
  }

  claim if succeeds { result.total.size == dimension }
  claim never panics
  claim terminates

  saved = sealed.decode<SavedReceiver>(bytes, :receiver_save)
  prove every state: SavedReceiver {
    if sealed.holds(bytes, :receiver_save, state) { saved.total == state.total }
  }

  Receiver {
    total: unpack(saved.total, dimension),
    histories: saved.histories,
    is_untouched: false,
  }
}

spec fn Receiver.is_saved_as(self, saved: SavedReceiver) -> Bool {
  saved.total.holds(@total) and every id: MessageId { saved.verdict(id) == @verdict(id) }
}

// A save is always accepted, and gives back all of the state. With another dimension, it's refused.
pub proof fn Receiver.is_restored(self, other: Size) {
  require other != @total.size

  claim Receiver.restore(@save(), @total.size).has_state_of(self)
  claim Receiver.restore(@save(), other) fails WrongDimension
}

pub spec fn Receiver.has_state_of(self, other: Receiver) -> Bool {
  @total == other.total and every id: MessageId { @verdict(id) == other.verdict(id) }
}

// Reads a Sender's greeting, and says whether either side has forgotten something.
pub fn Receiver.reply(self, bytes: [u8]) -> Reply fails Damaged {
  claim frame.is_sealed(bytes, :greeting) or fails Damaged
  claim every sent: Greeting {
    if sealed.holds(bytes, :greeting, sent) {
      succeeds
        and result.sender == sent.sender
        and result.next_sequence == sent.next_sequence
        and result.answer == @answer_to(sent)
    }
  }

  claim never panics
  claim terminates

  said = sealed.decode<Greeting>(bytes, :greeting)
  prove every sent: Greeting {
    if sealed.holds(bytes, :greeting, sent) { said == sent }
  }

  unknown = History()
  verdicts = @histories.get(said.sender) else unknown
  prove every sequence: Size {
    verdicts.verdict(sequence) == @verdict(MessageId { sender: said.sender, sequence })
  }

  answer = if verdicts.has_merged_from(said.next_sequence) {
    Answer.sender_behind
  } else if verdicts.has_gap_before(said.next_sequence, said.in_flight) {
    Answer.receiver_behind
  } else {
    Answer.in_step
  }

  Reply { sender: said.sender, next_sequence: said.next_sequence, answer }
}

// The answer alone, which doesn't say which greeting it's for. Across a network, use `reply`.
pub fn Receiver.answer(self, bytes: [u8]) -> Answer fails Damaged {
  claim frame.is_sealed(bytes, :greeting) or fails Damaged
  claim every sent: Greeting {
    if sealed.holds(bytes, :greeting, sent) { succeeds and result == @answer_to(sent) }
  }

  claim never panics
  claim terminates

  @reply(bytes).answer
}

spec fn Receiver.answer_to(self, said: Greeting) -> Answer {
  if @has_merged_beyond(said) { return :sender_behind }
  if @has_forgotten(said) { :receiver_behind } else { :in_step }
}

// Whether it has merged a message that the greeting's Sender hasn't made yet.
spec fn Receiver.has_merged_beyond(self, said: Greeting) -> Bool {
  any sequence: Size {
    sequence >= said.next_sequence
      and @verdict(MessageId { sender: said.sender, sequence }) is some(:merged)
  }
}

// Whether it has no verdict on a message that the greeting's Sender has settled.
spec fn Receiver.has_forgotten(self, said: Greeting) -> Bool {
  any sequence: Size {
    sequence < said.next_sequence
      and not said.in_flight.has(sequence)
      and @verdict(MessageId { sender: said.sender, sequence }) is none
  }
}

fn unpack(saved: Packed, dimension: Size) -> List<Int> fails Damaged | WrongDimension {
  if saved.dimension != dimension {
    fail WrongDimension { expected: dimension, found: saved.dimension }
  }

  saved.unpack()
}

// Reads a message's id, so that a caller can decide whether to merge it or reject it.
pub fn id_of(bytes: [u8]) -> MessageId fails Damaged {
  claim succeeds == format.has_header(bytes)
  claim if succeeds { result.is_on(bytes) }
  claim never panics

  wire.open(bytes).header.id
}
