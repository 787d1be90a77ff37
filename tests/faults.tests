// Two workers and a coordinator follow README.md's steps, as demo/steps.stet has them, through any
// mix of faults. This knows nothing of how they recover. It only checks what a user cares about.

import random
import sparse { NeverSent, Overflow }
import ./helpers { contents }
import /demo/steps { Coordinator, Request, Response, Worker }

const dimension = 4
const byte_limit = 24

type Name = ann | bo
type Workers = Int where 1 <= it <= 2000

// A u8 counts back through all that has ever left, so some things arrive often, and some never.
type Event =
  | submit(Name, [Int; dimension])
  | send(Name)
  | greet(Name)
  | retry(Name)
  | flush_worker(Name)
  | link_fails(Name)
  | link_works(Name)
  | deliver(u8, Bool)
  | hear(Name, u8)
  | sync_worker(Name)
  | save_worker(Name)
  | restart_worker(Name)
  | end_round(Workers)
  | flush_coordinator
  | sync_coordinator
  | save_coordinator
  | restart_coordinator

// What the test has seen of one side.
data Books {
  sums: List<i128> = List.filled(dimension, 0),  // Its updates, or each average times its workers.
  state: List<u8> = [],  // As it was the last time that all of its log was on disk.
  sums_on_disk: List<i128> = List.filled(dimension, 0),
}

fn Books.keep(edit self, state: [u8]) { (@state, @sums_on_disk) = (state, @sums) }

// A crash only undoes the calls that hadn't reached the disk.
fn Books.go_back(edit self, state: [u8]) {
  expect state == @state
  @sums = @sums_on_disk
}

type World {
  workers: List<Worker>,
  coordinator: Coordinator,
  requests: List<Request> = [],
  responses: List<Response> = [],
  submitted: List<Books> = List.filled(2, Books {}),
  taken: Books = Books {},
}

fn World.new() -> World {
  var workers = List<Worker>()
  for name in Name.all { workers.push(Worker(u64(Int(name)), dimension)) }
  var world = World { workers, coordinator: Coordinator(dimension) }
  for name in Name.all {
    world.run(:submit(name, [3, -1000, 0, 70]))
    world.use_good_link(name)
  }

  world
}

fn pick<T: Copy>(items: [T], back: u8) -> T? {
  if items.is_empty() { none } else { items[items.size - 1 - Int(back) % items.size] }
}

// A call that's refused changes nothing, so it's as if what it was given had been lost.
fn World.deliver(edit self, request: Request, is_late: Bool) {
  @coordinator.receive(request, is_late) catch Overflow(_) {}
}

// A response may be for the other worker.
fn World.hear(edit self, name: Name, response: Response) {
  (@workers[Int(name)].receive(response) catch NeverSent(_) {}) catch Overflow(_) {}
}

// For a while, the network is good to one worker.
fn World.use_good_link(edit self, name: Name) {
  for _ in 0..2 {
    (sent, responded) = (@requests.size, @responses.size)
    @run(:retry(name))
    @run(:flush_worker(name))
    for request in copy @requests[sent..] { @deliver(request, false) }
    @run(:flush_coordinator)
    for response in copy @responses[responded..] { @hear(name, response) }
  }
}

fn World.coordinator_state(self) -> List<u8> {
  concat([@coordinator.receiver.save(), "{@coordinator.model}"])
}

fn World.run(edit self, event: Event) {
  match event {
    :submit(name, update) => {
      @workers[Int(name)].add(update) catch Overflow(_) { return }
      for i, change in update { @submitted[Int(name)].sums[i] += change }
    }
    :send(name) => _ = @workers[Int(name)].send(byte_limit)
    :greet(name) => @workers[Int(name)].greet()
    :retry(name) => @workers[Int(name)].retry()
    :flush_worker(name) => @requests.append(@workers[Int(name)].flush())
    :link_fails(name) => _ = @workers[Int(name)].flush()
    :link_works(name) => @use_good_link(name)
    :deliver(back, is_late) => if pick(@requests, back) is some(request) {
      @deliver(request, is_late)
    }
    :hear(name, back) => if pick(@responses, back) is some(response) { @hear(name, response) }
    :sync_worker(name) => @workers[Int(name)].sync()
    :save_worker(name) => @workers[Int(name)].save()
    :restart_worker(name) => @workers[Int(name)].restart()
    :end_round(workers) => {
      before = copy @coordinator.model
      @coordinator.end_round(workers)
      for i, value in @coordinator.model { @taken.sums[i] += (value - before[i]) * workers }
    }
    :flush_coordinator => @responses.append(@coordinator.flush())
    :sync_coordinator => @coordinator.sync()
    :save_coordinator => @coordinator.save()
    :restart_coordinator => @coordinator.restart()
  }

  match event {
    :flush_worker(name) | :link_fails(name) | :sync_worker(name) | :save_worker(name) => {
      @submitted[Int(name)].keep(@workers[Int(name)].sender.save())
    }
    :flush_coordinator | :sync_coordinator | :save_coordinator => {
      @taken.keep(@coordinator_state())
    }
    :restart_worker(name) => @submitted[Int(name)].go_back(@workers[Int(name)].sender.save())
    :restart_coordinator => @taken.go_back(@coordinator_state())
    else => {}
  }
}

// Delivered plus in flight plus held is what was submitted, and no worker has given up.
fn World.expect_balance(self) {
  receiver = @coordinator.receiver
  var sums = List.filled_by(dimension, i => @taken.sums[i] + receiver.total[i])
  for worker in @workers {
    expect worker.status != :stopped
    for i, held in worker.sender.remainder { sums[i] += held }

    // A message that's merged counts as delivered, even while its receipt is on the way.
    for id in worker.sender.unsettled() {
      if receiver.verdict(id) is some(:merged) { continue }
      message = worker.sender.resend(id) else panic("it's in flight")
      for i, value in contents(message, dimension) { sums[i] += value }
    }
  }

  expect sums == List.filled_by(dimension, i => @submitted.sum(books => books.sums[i]))
}

fn check(events: [Event]) {
  var world = World()
  for event in events {
    world.run(event)
    world.expect_balance()
  }

  // The faults end, and each worker sends until it has nothing left.
  for name in Name.all {
    loop {
      world.run(:end_round(1))  // This clears the total, so that any message fits.
      world.use_good_link(name)
      edit worker = world.workers[Int(name)]
      expect worker.status != :stopped
      if worker.status is :joining { continue }
      if not worker.send(byte_limit) and worker.sender.unsettled().is_empty() { break }
    }
  }

  world.expect_balance()
}

test "whatever goes wrong, all that was submitted arrives once, and no worker gives up" (
  events: List<Event>,
) {
  check(events)
}

test "a message that overflows with what an average left over arrives once the total is cleared" {
  check([
    :submit(:ann, [0, 1, 0, 0]),
    :send(:ann),
    :send(:ann),
    :send(:ann),
    :link_works(:ann),
    :end_round(1000),
    :submit(:ann, [0, Int.min_value(), 0, 0]),
    :send(:ann),
    :link_works(:ann),
  ])
}

// A generated list is short, and seldom gets a message there and its receipt back.
test "the same holds of long runs" (seed: Int, is_huge: Bool) {
  var rng = random.new(seed)
  check(List.filled_by(500, _ => draw(edit rng, is_huge)))
}

fn draw(edit rng: random.Rng, is_huge: Bool) -> Event {
  name = if rng.chance(0.5) { Name.ann } else { Name.bo }
  back = u8(rng.below(if rng.chance(0.6) { 2 } else { 256 }))
  match rng.below(48) {
    0 | 1 => {
      var update = [0; dimension]
      for edit change in update {
        change = Int.wrap(rng.next()) >> if is_huge { 0 } else { 48 }
      }

      :submit(name, update)
    }
    2 => :greet(name)
    3 => :link_fails(name)
    4 => :save_worker(name)
    5 => :restart_worker(name)
    6 => :save_coordinator
    7 => :restart_coordinator
    8 | 9 => :link_works(name)
    10..=12 => :send(name)
    13..=15 => :retry(name)
    16 => :end_round(rng.between(1, 2000))
    17 => :sync_worker(name)
    18 => :sync_coordinator
    19..=23 => :flush_worker(name)
    24..=28 => :flush_coordinator
    29..=38 => :deliver(back, rng.chance(0.3))
    else => :hear(name, back)
  }
}
