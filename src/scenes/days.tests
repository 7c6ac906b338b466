// Generated days at the library. The Diary says what should come of one, without calling any of the
// worker's own code. Then `play_day` puts the real worker through it, and `check_day` compares.
import server/scenarios { start_command, wait, wait_for }
import ../helpers { needed_at }
import ../main { with_library }
import ./fake_library { Equipment, Event, Library }
import ./steps { Halt, ask, cancel, command, delivered, extract_of, finish, halt, late, stop }

with Library = Equipment {}

type Member = ann | bo | cy
type Topic = debate | speech

// The catalog has gaps in Digests, and has no Essays.
type Title = acts | bills | codes | digests | essays
type Small = Int where 1 <= it <= 4
data Cited { title: Title, first: Small, count: Small }

// Which request, and what its file says.
data Slot { member: Member, topic: Topic }
data Wish { is_urgent: Bool, needed_in: Small?, first: Cited, second: Cited }

// `needed_in` counts in these. So some requests are due at once, and others become due later.
const needed_in_step = 25s
const lead = 1m

// Trouble that passes, and so never makes a gap.
type Hiccup =
  | two_blurs(Title, Small)
  | jam(Title, Small)
  | failed_fetch(Title, has_moved: Bool)
  | failed_return(Title, has_moved: Bool)

type Action = ask(Slot, Wish) | cancel(which: Small) | wait(Small) | hiccup(Hiccup) | restart(Halt)

type Actions = List<Action> where it.size <= 20

// Trouble that lasts all day, so that the gaps are the same in any order of events.
data Damage { lost: Title?, blurry: Small?, fragile: Small? }

// A page as the fakes name it.
fn Title.volume(self) -> Text { @name[..1] }
fn Title.page(self, number: Int) -> Text { "{@volume()}{number}" }

// Returns the call that goes wrong, and the exit codes that it gives.
fn Hiccup.answer(self) -> (Text, List<u8>) {
  match self {
    :two_blurs(title, number) => (title.page(number), [3, 3])
    :jam(title, number) => (title.page(number), [1])
    :failed_fetch(title, has_moved) => ("fetch {title.volume()}", [trip_failure(has_moved)])
    :failed_return(title, has_moved) => ("return {title.volume()}", [trip_failure(has_moved)])
  }
}

fn trip_failure(has_moved: Bool) -> u8 {
  if has_moved { fake_library.late_failure } else { 1 }
}

// Returns the calls that always go wrong, each with its exit code.
fn Damage.answers(self) -> List<(Text, u8)> {
  var answers = List<(Text, u8)>()
  if @lost is some(title) { answers.push(("fetch {title.volume()}", 3)) }
  if @blurry is some(number) { answers.push((Title.acts.page(number), 3)) }
  if @fragile is some(number) { answers.push((Title.bills.page(number), 4)) }
  answers
}

fn Damage.gap(self, title: Title, number: Int) -> Text? {
  match (title, number) {
    (:essays, _) => "the catalog has no volume with this title"
    (:digests, 3 | 4) => "the library's copy lacks this page: torn out"
    (:digests, 6 | 7) => "the volume has no page with this number"
    _ if @lost == title => "the stacks couldn't supply the volume"
    (:acts, _) if @blurry == number => "the page came out blurred every time that it was tried"
    (:bills, _) if @fragile == number => "the page can't be scanned in its present condition"
    else => none
  }
}

fn Spell.text(self) -> Text {
  lines = [@wish.first, @wish.second].map(cited => {
    "{cited.title}, pp. {cited.first}-{cited.first + cited.count - 1}"
  })

  time = @needed_by.map(moment => needed_at(moment)) else ""
  "{if @wish.is_urgent { "urgent" } else { "" }}\n{lines.join("\n")}\n{time}"
}

fn Wish.numbers(self) -> List<(Title, Int)> {
  [@first, @second].flat_map(
    cited => List.filled_by(cited.count, i => (cited.title, cited.first + i))
  )
}

fn Wish.pages(self) -> List<Text> { @numbers().map(((title, number)) => title.page(number)) }

// A request's file said this from one time until another.
data Spell { slot: Slot, wish: Wish, needed_by: Moment?, from: Moment, until: Moment? = none }

// What the offices did, and when the worker was started.
data Diary { damage: Damage, spells: List<Spell> = [], starts: List<Moment> = [] }

fn Diary.current(self) -> List<Spell> { @spells.filter(spell => spell.until is none) }

// Returns the request's text.
fn Diary.begin_spell(edit self, slot: Slot, wish: Wish) -> Text {
  @end_spell(slot)
  from = Clock.now()
  needed_by =
    wish.needed_in.map(steps => Moment.from_seconds(from.seconds()) + needed_in_step * steps)
  spell = Spell { slot, wish, needed_by, from }
  @spells.push(spell)
  spell.text()
}

fn Diary.end_spell(edit self, slot: Slot) {
  for edit spell in @spells {
    if spell.slot == slot and spell.until is none { spell.until = Clock.now() }
  }
}

// The worker looks for changes every second, so it has acted on any that's this old.
const notice = 3s

// It takes a few milliseconds to start a program, or to store its answer and tell the Planner.
const handover = 100ms

fn Spell.has_lasted(self, now: Moment) -> Bool {
  @from <= now - notice and (@until else now) >= now and not @has_run_out(now)
}

fn Spell.is_recent(self, now: Moment) -> Bool {
  @from <= now and (@until else now) >= now - notice and not @has_run_out(now - handover)
}

fn Spell.has_run_out(self, now: Moment) -> Bool { @needed_by is some(time) and time <= now }

// Its place in the order of work, apart from its age. Urgent is 0, and a due one has its time.
fn Spell.rank(self, now: Moment) -> Int {
  if @wish.is_urgent { return 0 }
  if @needed_by is some(time) and time <= now + lead { time.seconds() } else { Int.max_value() }
}

// Whether an urgent or a due request cited the volume when its trip began.
fn Diary.is_pressing(self, trip: Event) -> Bool {
  @spells.any(spell => {
    spell.is_recent(trip.at)
      and spell.rank(trip.at) < Int.max_value()
      and spell.wish.pages().any(page => page[..1] == trip.volume)
  })
}

// Whether an extract may begin with these entries, each a citation and then its image or its gap.
fn Diary.allows(self, spell: Spell, entries: [(Text, Text)], events: [Event]) -> Bool {
  numbers = spell.wish.numbers()
  for index, (citation, answer) in entries {
    (title, number) = numbers.get(index) else return false
    if citation != "{title}, p. {number}" { return false }
    if not @answers(spell, title, number, events).has(answer) { return false }
  }

  true
}

// There's one answer for a page, unless its request's time cut across the work on it.
fn Diary.answers(self, spell: Spell, title: Title, number: Int, events: [Event]) -> List<Text> {
  page = title.page(number)
  gap = @damage.gap(title, number)
  in_time = gap else page
  time = spell.needed_by else return [in_time]
  is_in_catalog = Damage { lost: none, blurry: none, fragile: none }.gap(title, number) is none
  if not is_in_catalog { return [in_time] }

  call = if @damage.lost == title { "fetch {title.volume()}" } else { page }
  ends = events.filter(event => event.call == call and event.code is not none and event.at < time)
  heard = ends.filter(event => event.at + handover < time)
  if gap is none and heard.any(event => event.code == 0) { return [page] }

  // After a restart, a gap may be forgotten, or the time may have been met only at that start.
  if @starts.any(start => spell.from <= start <= time + fake_library.scan_time + notice) {
    return [in_time, late]
  }

  if gap is none {
    return if ends.any(event => event.code == 0) { [page, late] } else { [late] }
  }

  if not ends.any(event => event.code is some(3 | 4) and event.at + handover >= spell.from) {
    return [late]
  }

  // Blurs make a gap only within one session, which the events don't show.
  is_blurry = title is :acts and call == page
  is_known = not is_blurry
    and heard.any(event => { event.code is some(3 | 4) and event.at > spell.from + notice })

  if is_known { [in_time] } else { [in_time, late] }
}

// The pages that could be scanned for this request, and haven't been.
fn Diary.lacking(self, spell: Spell, past: [Event]) -> List<Text> {
  spell.wish.numbers().filter_map(((title, number)) => {
    page = title.page(number)
    if @damage.gap(title, number) is not none { return none }
    if past.any(event => event.call == page and event.code == 0) { none } else { page }
  })
}

// This run has fetched the volume, no other scanner has it, and this one hasn't just jammed on it.
fn Diary.is_at_hand(self, volume: Str, scan: Event, past: [Event]) -> Bool {
  start = @starts.last_where(time => time <= scan.at) else panic("a scan follows a start")
  events = past.filter(event => event.volume == volume and event.at >= start)
  trip = events.last_where(event => event.scanner is none) else return false
  if trip.call != "fetch {volume}" or trip.code != 0 or trip.at > scan.at - notice { return false }

  not events.any(event => {
    if event.scanner is none { return false }
    if event.scanner != scan.scanner {
      return event.at >= scan.at - fake_library.scan_time - notice
    }

    event.code == 1 and event.at >= scan.at - 1m - notice
  })
}

// The scanner's last scan was a blur, and it has itself jammed on this page. What it begins instead
// is the redo, or else a page that it has never jammed on.
fn is_put_off(page: Str, scan: Event, past: [Event]) -> Bool {
  own = past.filter(event => event.scanner == scan.scanner)
  jams = own.filter(event => event.code == 1).map(event => event.call)
  own.last() is some(last)
    and last.code == 3
    and jams.has(page)
    and (last.call == scan.call or not jams.has(scan.call))
}

// Lists each page that was begun while a more pressing one could have been, each scan or fetch that
// nobody was waiting for, and each volume that was sent back while a request needed it.
fn Diary.complaints(self, events: [Event]) -> List<Text> {
  var complaints = List<Text>()
  for index, event in events {
    if event.code is not none { continue }
    past = events[..index]
    served = @spells.filter(spell => {
      spell.is_recent(event.at)
        and spell.wish.pages().any(page => event.call == page or event.call == "fetch {page[..1]}")
    })

    rank = served.map(spell => spell.rank(event.at)).min()
    if rank is none and not event.call.starts_with("return") {
      complaints.push("{event.call} began, though nobody was waiting for it")
    }

    for spell in @spells.filter(each => each.has_lasted(event.at)) {
      for page in @lacking(spell, past) {
        volume = page[..1]
        if event.call == "return {volume}" {
          complaints.push("{volume} went back while {page} was needed")
        }

        if event.scanner is not none
            and rank is some(own)
            and spell.rank(event.at - notice) < own
            and @is_at_hand(volume, event, past)
            and not is_put_off(page, event, past) {
          complaints.push("{event.call} went ahead of {page}, which was more pressing")
        }
      }
    }
  }

  complaints
}

// Returns each entry of an extract, as its citation and then its image or its gap.
fn entries_of(slot: Slot) -> List<(Text, Text)> {
  extract_of(slot.member.name, slot.topic.name).pages.map(entry => {
    expect (entry.file is none) != (entry.gap is none)
    image = entry.file.map(file => {
      copy (delivered(slot.member.name, file, slot.topic.name)
        else panic("a listed file is missing")).trim()
    })

    (entry.citation, image else entry.gap else "")
  })
}

// Plays the actions, and then lets a last run finish the work.
fn play_day(
  actions: Actions,
  scanners: Small,
  damage: Damage,
  ends_early: Bool,
  shelf: Small? = none,
) -> Diary {
  var diary = Diary { damage }, troubled = Set<Text>()
  for (call, code) in damage.answers() {
    _ = troubled.add(call)
    Library.answer(call, List.filled(999, code))
  }

  limit = shelf.map(size => "--shelf {size}") else ""
  each_run = "{command} --scanners {scanners} --lead {lead} {limit}"
  always_on = "{each_run} --keep 20s"
  diary.starts.push(Clock.now())
  var process = start_command(always_on)
  wait(1s)
  for action in actions {
    match action {
      :ask(slot, wish) => ask(slot.member.name, diary.begin_spell(slot, wish), slot.topic.name)
      :cancel(which) => {
        current = diary.current()
        if current.is_empty() { continue }
        slot = current[which % current.size].slot
        cancel(slot.member.name, slot.topic.name)
        diary.end_spell(slot)
      }
      :wait(turns) => wait(13s * turns)
      :hiccup(hiccup) => {
        (call, codes) = hiccup.answer()
        if troubled.add(call) { Library.answer(call, codes) }
      }
      :restart(how) => {
        halt(process, how)
        diary.starts.push(Clock.now())
        process = start_command(always_on)
        wait(1s)
      }
    }
  }

  // A restart takes in every request again, which would hide one that this run had dropped.
  if not ends_early {
    wait(2s)
    wait_for(1h, () => diary.current().all(spell => {
      extract_of(spell.slot.member.name, spell.slot.topic.name).status is :complete
    }))
  }

  stop(process)
  diary.starts.push(Clock.now())
  finish(start_command("{each_run} --keep 1m --until-idle"))
  diary
}

// A request that's still there is complete. A canceled one keeps the start of what it asked for, if
// the worker ever saw it.
fn check_extract(slot: Slot, diary: Diary) {
  (office, name) = (slot.member.name, slot.topic.name)
  spells = diary.spells.filter(spell => spell.slot == slot)
  if spells.last() is some(last) and last.until is none {
    expect extract_of(office, name).status is :complete
    expect entries_of(slot).size == last.wish.pages().size
    expect diary.allows(last, entries_of(slot), Library.events())
  } else if delivered(office, "extract.json", name) is not none {
    extract = extract_of(office, name)
    expect extract.status == if extract.pages.size == extract.cited { :complete } else { :canceled }
    expect spells.any(spell => {
      spell.text() == extract.request and diary.allows(spell, entries_of(slot), Library.events())
    })
  }
}

fn check_day(diary: Diary) {
  for spell in diary.spells { check_extract(spell.slot, diary) }
  expect diary.complaints(Library.events()) == []

  cited = Set.of(diary.spells.flat_map(spell => spell.wish.pages()))
  good = Library.good_scans()
  expect cited.has_all(Set.of(Library.scans())) and Set.of(good).size == good.size
}

test "however requests come and go, each gets its pages in its turn, and none is scanned twice" (
  actions: Actions,
  scanners: Small,
  damage: Damage,
  ends_early: Bool,
) with scenarios {
  with_library(() => check_day(play_day(actions, scanners, damage, ends_early)))
}

type Places = Int where 1 <= it <= 2

test "a day with a small shelf gives the same extracts, and only haste or jams go over it" (
  actions: Actions,
  scanners: Small,
  damage: Damage,
  ends_early: Bool,
  places: Places,
) with scenarios {
  with_library(() => {
    diary = play_day(actions, scanners, damage, ends_early, places)
    check_day(diary)
    jams = Library.events().count(event => event.scanner is not none and event.code == 1)
    for (fetch, taken) in fake_library.places_taken(Library.events()) {
      expect taken <= places or jams >= 3 or diary.is_pressing(fetch)
    }
  })
}
