// Two workers and a coordinator follow README.md's steps, as demo/steps.stet has them, through any
// mix of faults. This knows nothing of how they recover. It only checks what a user cares about.

import arrays
import random
import sparse
import /demo/steps { Coordinator, Request, Response, Worker, add_to, exchange }

const dimension = 4

type Name = ann | bo

// A u8 counts back through all that has ever left, so some things arrive often, and some never.
type Event =
  | submit(Name, [i32; dimension])
  | send(Name)
  | greet(Name)
  | retry(Name)
  | flush_worker(Name)
  | link_fails(Name)
  | link_works(Name)
  | deliver(u8, Bool)
  | hear(Name, u8)
  | save_worker(Name)
  | restart_worker(Name)
  | save_coordinator
  | restart_coordinator

type World {
  workers: List<Worker>,
  coordinator: Coordinator,
  requests: List<Request> = [],
  responses: List<Response> = [],
  submitted: List<Int> = List.filled(dimension, 0),
}

fn World.new() -> World {
  var workers = List<Worker>()
  for name in Name.all { workers.push(Worker(u64(Int(name)), dimension)) }
  var world = World { workers, coordinator: Coordinator(dimension) }
  for name in Name.all {
    world.run(:submit(name, [3, -1000, 0, 70]))
    world.use_good_link(name)
  }

  world
}

fn pick<T: Copy>(items: [T], back: u8) -> T? {
  if items.is_empty() { none } else { items[items.size - 1 - Int(back) % items.size] }
}

// For a while, the network is good to one worker.
fn World.use_good_link(edit self, name: Name) {
  for _ in 0..2 {
    @workers[Int(name)].retry()
    exchange(edit @workers[Int(name)], edit @coordinator)
  }
}

fn World.run(edit self, event: Event) {
  match event {
    :submit(name, values) => {
      update = values.map(value => Int(value))
      @workers[Int(name)].add(update)
      add_to(edit @submitted, update)
    }
    :send(name) => _ = @workers[Int(name)].send(20)
    :greet(name) => @workers[Int(name)].greet()
    :retry(name) => @workers[Int(name)].retry()
    :flush_worker(name) => @requests.append(@workers[Int(name)].flush())
    :link_fails(name) => _ = @workers[Int(name)].flush()
    :link_works(name) => @use_good_link(name)
    :deliver(back, is_late) => if pick(@requests, back) is some(request) {
      @coordinator.receive(request, is_late)
      @responses.append(@coordinator.flush())
    }
    :hear(name, back) => if pick(@responses, back) is some(response) {
      // The other worker's receipts are refused.
      @workers[Int(name)].receive(response) catch sparse.NeverSent(_) {}
    }
    :save_worker(name) => @workers[Int(name)].save()
    :restart_worker(name) => @workers[Int(name)].restart()
    :save_coordinator => @coordinator.save()
    :restart_coordinator => @coordinator.restart()
  }
}

fn check(events: [Event]) {
  var world = World()
  for event in events { world.run(event) }

  // The faults end, and each worker sends until it has nothing left.
  for name in Name.all {
    loop {
      world.use_good_link(name)
      if not world.workers[Int(name)].send(20) { break }
    }

    expect world.workers[Int(name)].status == :working
    expect world.workers[Int(name)].sender.unsettled() == []
  }

  expect world.coordinator.receiver.total == world.submitted
}

test "whatever goes wrong, all that was submitted arrives once, and no worker gives up" (
  events: List<Event>,
) {
  check(events)
}

// A generated list is short, and seldom gets a message there and its receipt back.
test "the same holds of long runs" (seed: Int) {
  var rng = random.new(seed)
  check(List.filled_by(500, _ => draw(edit rng)))
}

fn draw(edit rng: random.Rng) -> Event {
  name = if rng.chance(0.5) { Name.ann } else { Name.bo }
  back = u8(rng.below(if rng.chance(0.6) { 2 } else { 256 }))
  match rng.below(40) {
    0 | 1 => :submit(name, arrays.map([0; dimension], _ => i32(rng.between(-9999, 9999))))
    2 => :greet(name)
    3 => :link_fails(name)
    4 => :save_worker(name)
    5 => :restart_worker(name)
    6 => :save_coordinator
    7 => :restart_coordinator
    8 | 9 => :link_works(name)
    10..=12 => :send(name)
    13..=15 => :retry(name)
    16..=20 => :flush_worker(name)
    21..=29 => :deliver(back, rng.chance(0.3))
    else => :hear(name, back)
  }
}
