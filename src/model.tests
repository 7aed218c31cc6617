// A slow, plain queue server, written from SPEC.md and README.md. It calls none of the real code.
// Its times are in milliseconds, and its handles all have the same secret.

pub const model_secret = "00000000-0000-0000-0000-000000000000"

pub data Rules { timeout: Int, max_receives: Int = 0, dead_letter_queue: Text? = none }

pub type Step =
  | configure(queue: Text, rules: Rules)
  | remove(queue: Text)
  | set_backoff(queue: Text, first: Int, longest: Int)
  | backoff(queue: Text)
  | send(queue: Text, body: Text, delay: Int?)
  | receive(queue: Text)
  | delete(id: Int, serial: Int)
  | extend(id: Int, serial: Int, timeout: Int)
  | release(id: Int, serial: Int, delay: Int?)
  | redrive(queue: Text)
  | stats(queue: Text)
  | delayed(queue: Text)

pub data Item {
  id: Int,
  body: Text,
  path: List<Text>,  // The queue that it was sent to, and then each that it moved on to.
  hidden_until: Int = 0,
  delayed_until: Int = 0,
  receives: Int = 0,
  serial: Int = 0,
  is_released: Bool = false,  // Since its last receive.
}

fn Item.queue(self) -> Str { @path[@path.size - 1] }

fn Item.is_visible(self, now: Int) -> Bool { @hidden_until <= now and @delayed_until <= now }

pub data Model {
  now: Int = 0,
  queues: Map<Text, Rules> = Map(),
  backoffs: Map<Text, (Int, Int)> = Map(),
  items: List<Item> = [],
  sent: Int = 0,
}

// Returns the reply, without its last newline, as it's written `lag` after the step was taken.
pub fn Model.run(edit self, step: Step, lag: Int = 0) -> Text {
  @move_dead_letters()
  if step is :send(queue, _, _)
      | :receive(queue)
      | :remove(queue)
      | :redrive(queue)
      | :stats(queue)
      | :delayed(queue)
      | :set_backoff(queue, _, _)
      | :backoff(queue) {
    if not @queues.has(queue) { return "ERR no_queue" }
  }

  match step {
    :configure(queue, rules) => @configure(queue, rules)
    :remove(queue) => @remove(queue)
    :set_backoff(queue, first, longest) => {
      @backoffs[queue] = (first, longest)
      "OK"
    }
    :backoff(queue) => {
      (first, longest) = @backoffs.get(queue) else (0, 0)
      "OK {first} {longest}"
    }
    :send(queue, body, delay) => {
      @sent += 1
      @items.push(Item { id: @sent, body, path: [queue], delayed_until: @now + (delay else 0) })
      "OK {@sent}"
    }
    :receive(queue) => @receive(queue, lag)
    :delete(id, serial) => {
      if @handle_error(id, serial) is some(reply) { return reply }
      @items.retain(item => item.id != id)
      "OK"
    }
    :extend(id, serial, timeout) => {
      if @handle_error(id, serial) is some(reply) { return reply }
      edit item = @items.first_where(other => other.id == id) else panic("it was just found")
      item.hidden_until = max(item.hidden_until, @now + timeout)
      "OK {max(item.hidden_until - (@now + lag), 0)}"
    }
    :release(id, serial, delay) => @handle_error(id, serial) else @release(id, delay)
    :redrive(queue) => @redrive(queue)
    :stats(queue) => @stats(queue)
    :delayed(queue) => @delayed(queue, lag)
  }
}

fn Model.move_dead_letters(edit self) {
  for edit item in @items {
    rules = @queues[item.queue()]
    dead_letter_queue = rules.dead_letter_queue else continue
    if item.is_visible(@now) and item.receives >= rules.max_receives {
      item.path.push(dead_letter_queue)
      item.receives = 0
    }
  }
}

fn Model.configure(edit self, queue: Str, rules: Rules) -> Text {
  var onward = rules.dead_letter_queue
  while onward is some(name) {
    if name == queue { return "ERR dead_letter_cycle" }
    if not @queues.has(name) { return "ERR no_dead_letter_queue" }
    onward = @queues[name].dead_letter_queue
  }

  @queues[queue] = rules
  "OK"
}

fn Model.remove(edit self, queue: Str) -> Text {
  if @items.any(item => item.queue() == queue or item.path[0] == queue) { return "ERR in_use" }
  if @queues.any((_, rules) => rules.dead_letter_queue == queue) { return "ERR in_use" }
  @queues.swap_remove(queue)
  @backoffs.swap_remove(queue)
  "OK"
}

fn Model.receive(edit self, queue: Str, lag: Int) -> Text {
  (now, timeout) = (@now, @queues[queue].timeout)
  edit item = @items.first_where(other => other.queue() == queue and other.is_visible(now))
    else return "EMPTY"
  item.hidden_until = now + timeout
  item.receives += 1
  item.serial += 1
  item.is_released = false
  handle = "{item.id}.{item.serial}.{model_secret}"
  time_left = max(timeout - lag, 0)
  "MESSAGE {item.id} {handle} {time_left} {item.receives} {item.body.size}\n{item.body}"
}

fn Model.handle_error(self, id: Int, serial: Int) -> Text? {
  item = @items.first_where(other => other.id == id) else return "ERR no_message"
  is_latest = item.serial == serial and item.receives > 0 and not item.is_released
  if is_latest { none } else { "ERR stale_handle" }
}

fn Model.release(edit self, id: Int, delay: Int?) -> Text {
  edit item = @items.first_where(other => other.id == id) else panic("its handle was checked")
  rules = @queues[item.queue()]
  is_last_receive = rules.dead_letter_queue is not none and item.receives >= rules.max_receives
  (first, longest) = @backoffs.get(item.queue()) else (0, 0)
  var backoff = first
  for _ in 1..item.receives { backoff = min(2 * backoff, longest) }

  item.is_released = true
  item.hidden_until = @now
  if not is_last_receive { item.delayed_until = @now + (delay else backoff) }
  "OK"
}

fn Model.redrive(edit self, queue: Str) -> Text {
  var count = 0
  for edit item in @items {
    if item.queue() == queue and item.path[0] != queue and item.is_visible(@now) {
      item.path.truncate(1)
      item.receives = 0
      count += 1
    }
  }

  "OK {count}"
}

fn Model.stats(self, queue: Str) -> Text {
  items = @items.filter(item => item.queue() == queue)
  hidden = items.count(item => not item.is_visible(@now))
  "OK {items.size - hidden} {hidden} {rules_text(@queues[queue])}"
}

fn Model.delayed(self, queue: Str, lag: Int) -> Text {
  items = @items.filter(item => item.queue() == queue and item.delayed_until > @now)
  soonest = items.map(item => item.delayed_until).min() else return "OK 0 0"
  "OK {items.size} {max(soonest - (@now + lag), 0)}"
}

pub fn rules_text(rules: Rules) -> Text {
  dead_letter_queue = rules.dead_letter_queue else return "{rules.timeout}"
  "{rules.timeout} {rules.max_receives} {dead_letter_queue}"
}
