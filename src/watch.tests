// A slow model of the rules for alerts in README.md and NOTES.md. It watches a host's tree after
// each upload, and says which alerts there should be. It shares no code with the service.
import ./drawn_lab { Alert, Place, longest_wait, shortest_wait, tick }
import ./real_hubs { Message }

const ticks_within_settle_time = 2

pub data Watch {
  shown: Map<Text, Place> = Map(),
  generations: Map<Text, Int> = Map(),
  resets_at: List<Int> = [],  // The ticks of this storm's resets.
  settled_at: Int = 0,
  gone: Map<Text, Departure> = Map(),
  returns: List<Return> = [],
  numbers: Map<Text, Int> = Map(),  // The highest that has named each device.
  // Their alerts closed only because a hub above them showed, and this is that hub's number.
  in_doubt: Map<Text, Int> = Map(),
  alerts: List<Alert> = [],
}

pub data Departure {
  at: Int,
  place: Place,
  is_with_hub: Bool = false,
  hub_back_at: Int? = none,
  is_on_purpose: Bool = false,
  due_since: Int? = none,
  has_alert: Bool = false,
}

pub data Return { left_at: Int, back_at: Int }

fn is_hub(device: Str) -> Bool {
  real_hubs.declarations().any(declaration => declaration.hub == device)
}

pub fn Watch.see(edit self, now: Int, sent: [Message], shown: Map<Text, Place>) {
  for device in @gone.keys() { @gone[device].is_on_purpose = @is_on_purpose(device, now) }

  for message in sent.sorted_by(message => message is :notification(_)) {
    (hub, generation) = match message {
      :reset(reset) => (reset.hub, reset.generation)
      :notification(news) => (news.hub, news.parent_generation)
    }

    if generation > (@generations.get(hub) else 0) {
      @generations[hub] = generation
      @resets_at.push(now)
    }

    if generation < (@generations.get(hub) else 0) { continue }
    if message is :notification(news) and news.device is some(device) {
      @numbers[device] = max(news.sequence, @numbers.get(device) else 0)
    }
  }

  @in_doubt.retain((device, number) => not @shown.has(device) or @numbers[device] < number)
  for device, left in @gone {
    if is_hub(device) and shown.has(device) {
      @returns.push(Return { left_at: left.at, back_at: now })
    }
  }

  for device, place in @shown { @gone[device] = Departure { at: now, place } }
  @gone.retain((device, _) => not shown.has(device))
  for _, edit left in @gone {
    has_hub_left = @shown.has(left.place.hub) and not shown.has(left.place.hub)
    if has_hub_left and now - left.at <= ticks_within_settle_time { left.is_with_hub = true }
    if left.is_with_hub and shown.has(left.place.hub) {
      left.hub_back_at = left.hub_back_at else now
    }
  }

  returned = shown.keys().filter(device => not @shown.has(device))
  @shown = shown
  for device in returned {
    was_in_doubt = @in_doubt.swap_remove(device) is not none
    if was_in_doubt or @alerts.any(alert => alert.device == device and alert.is_open()) {
      number = @highest_number_down_to(device)
      if number > @numbers[device] { @in_doubt[device] = number }
    }
  }

  for edit alert in @alerts {
    if @shown.has(alert.device) { alert.has_returned = true }
  }
}

fn Watch.highest_number_down_to(self, device: Text) -> Int {
  place = @shown.get(device) else return 0
  max(@numbers[device], @highest_number_down_to(place.hub))
}

fn Watch.add_alert(edit self, device: Text) {
  @alerts.push(Alert { device, place: @gone[device].place })
  @gone[device].has_alert = true
  _ = @in_doubt.swap_remove(device)
}

pub fn Watch.pass_time(edit self, now: Int, listed: [Alert]) {
  has_settled = @resets_at.last() is some(latest) and now - latest > ticks_within_settle_time
  still_missing = @gone.filter((device, left) => {
    @in_doubt.has(device) and now - left.at > ticks_within_settle_time
  })

  var lost = @gone.keys().filter(name => still_missing.has(name) or (has_settled and @is_due(name)))
  lost.retain(device => not @gone[device].has_alert)
  lost.sort()

  // Those that need no storm have their own times within a tick.
  if not still_missing.is_empty() {
    lost.sort_by(device => listed.find_last_where(alert => alert.device == device) else 0)
  }

  for device in lost { @add_alert(device) }
  if has_settled {
    @resets_at.clear()
    @settled_at = now
  }
}

// An alert may come at any time within its limits, so this takes each one as the server lists it.
pub fn Watch.check_alerts(edit self, now: Int, listed: [Alert]) {
  for device in @gone.keys() {
    is_due = not @resets_at.is_empty() and not @gone[device].has_alert and @is_due(device)
    @gone[device].due_since = if is_due { some(@gone[device].due_since else now) } else { none }
  }

  for alert in listed[min(@alerts.size, listed.size)..] {
    left = @gone.get(alert.device) else break
    expect tick * (now - (left.due_since else now)) >= shortest_wait
    @add_alert(alert.device)
    @gone[alert.device].due_since = none
  }

  expect listed == @alerts
  for _, left in @gone {
    expect tick * (now - (left.due_since else now)) <= longest_wait
  }
}

// The hub that it left along with came back, and no storm began in time for that to be from a cut.
fn Watch.is_on_purpose(self, device: Text, now: Int) -> Bool {
  left = @gone.get(device) else return false
  if left.is_on_purpose or not left.is_with_hub { return left.is_on_purpose }
  back_at = left.hub_back_at else return @is_on_purpose(left.place.hub, now)
  (@resets_at.first() else now) - back_at > ticks_within_settle_time
}

// Only a hub's return can make a later storm count a device that an earlier one has passed over.
pub fn Watch.may_be_alerted(self) -> List<Text> {
  @gone
    .filter((device, left) => {
      if left.has_alert or left.is_on_purpose { return @in_doubt.has(device) }
      is_hub(device) or left.is_with_hub or left.at >= @settled_at or @in_doubt.has(device)
    })
    .keys()
    .sorted()
}

fn Watch.is_due(self, device: Text) -> Bool {
  left = @gone.get(device) else return false
  if left.is_on_purpose { return false }
  since = @resets_at[0] - ticks_within_settle_time
  was_in_cut = @returns.any(other => {
    other.back_at >= since and (left.at - other.left_at).abs() <= ticks_within_settle_time
  })

  left.at >= since
    or (is_hub(device) and was_in_cut)
    or (left.is_with_hub and (left.hub_back_at is not none or @is_due(left.place.hub)))
}
