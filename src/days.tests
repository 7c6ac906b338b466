// Generated days at the library, and what should come of them. Nothing here calls the worker's
// own code.
import ./fake_library { Event }

pub type Member = ann | bo | cy
pub type Topic = debate | speech

// The catalog has gaps in Digests, and has no Essays.
pub type Title = acts | bills | codes | digests | essays
pub type Small = Int where 1 <= it <= 4
pub data Cited { title: Title, first: Small, count: Small }

// Which request, and what its file says.
pub data Slot { member: Member, topic: Topic }
pub data Wish { is_urgent: Bool, first: Cited, second: Cited }

// Trouble that passes, and so never makes a gap.
pub type Hiccup =
  | two_blurs(Title, Small)
  | jam(Title, Small)
  | failed_fetch(Title, has_moved: Bool)
  | failed_return(Title, has_moved: Bool)

pub type Halt = stop | kill | power_cut

pub type Action =
  | ask(Slot, Wish)
  | cancel(which: Small)
  | wait(Small)
  | hiccup(Hiccup)
  | restart(Halt)

pub type Actions = List<Action> where it.size <= 20

// Trouble that lasts all day, so that the gaps are the same in any order of events.
pub data Damage { lost: Title?, blurry: Small?, fragile: Small? }

// A page as the fakes name it.
fn Title.volume(self) -> Text { @name[..1] }
fn Title.page(self, number: Int) -> Text { "{@volume()}{number}" }

// Returns the call that goes wrong, and the exit codes that it gives.
pub fn Hiccup.answer(self) -> (Text, List<u8>) {
  match self {
    :two_blurs(title, number) => (title.page(number), [3, 3])
    :jam(title, number) => (title.page(number), [1])
    :failed_fetch(title, has_moved) => ("fetch {title.volume()}", [trip_failure(has_moved)])
    :failed_return(title, has_moved) => ("return {title.volume()}", [trip_failure(has_moved)])
  }
}

fn trip_failure(has_moved: Bool) -> u8 {
  if has_moved { fake_library.late_failure } else { 1 }
}

// Returns the calls that always go wrong, each with its exit code.
pub fn Damage.answers(self) -> List<(Text, u8)> {
  var answers = List<(Text, u8)>()
  if @lost is some(title) { answers.push(("fetch {title.volume()}", 3)) }
  if @blurry is some(number) { answers.push((Title.acts.page(number), 3)) }
  if @fragile is some(number) { answers.push((Title.bills.page(number), 4)) }
  answers
}

fn Damage.gap(self, title: Title, number: Int) -> Text? {
  match (title, number) {
    (:essays, _) => "the catalog has no volume with this title"
    (:digests, 3 | 4) => "the library's copy lacks this page: torn out"
    (:digests, 6 | 7) => "the volume has no page with this number"
    _ if @lost == title => "the stacks couldn't supply the volume"
    (:acts, _) if @blurry == number => "the page came out blurred every time that it was tried"
    (:bills, _) if @fragile == number => "the page can't be scanned in its present condition"
    else => none
  }
}

pub fn Wish.text(self) -> Text {
  lines = [@first, @second].map(cited => {
    "{cited.title}, pp. {cited.first}-{cited.first + cited.count - 1}"
  })

  "{if @is_urgent { "urgent" } else { "" }}\n{lines.join("\n")}"
}

fn Wish.numbers(self) -> List<(Title, Int)> {
  [@first, @second].flat_map(
    cited => List.filled_by(cited.count, i => (cited.title, cited.first + i))
  )
}

pub fn Wish.pages(self) -> List<Text> { @numbers().map(((title, number)) => title.page(number)) }

// Returns each entry of the complete extract, as its citation and then its image or its gap.
pub fn Wish.entries(self, damage: Damage) -> List<(Text, Text)> {
  @numbers().map(((title, number)) => {
    ("{title}, p. {number}", damage.gap(title, number) else title.page(number))
  })
}

// A request's file said this from one time until another.
pub data Spell { slot: Slot, wish: Wish, from: Moment, until: Moment? = none }

// What the offices did, and when the worker was started.
pub data Diary { damage: Damage, spells: List<Spell> = [], starts: List<Moment> = [] }

pub fn Diary.current(self) -> List<Spell> { @spells.filter(spell => spell.until is none) }

pub fn Diary.begin_spell(edit self, slot: Slot, wish: Wish) {
  @end_spell(slot)
  @spells.push(Spell { slot, wish, from: Clock.now() })
}

pub fn Diary.end_spell(edit self, slot: Slot) {
  for edit spell in @spells {
    if spell.slot == slot and spell.until is none { spell.until = Clock.now() }
  }
}

// The worker looks for changes every second, so it has acted on any that's this old.
const notice = 3s

fn Spell.has_lasted(self, now: Moment) -> Bool {
  @from <= now - notice and (@until else now) >= now
}

fn Spell.is_recent(self, now: Moment) -> Bool { @from <= now and (@until else now) >= now - notice }

// The pages that could be scanned for this request, and haven't been.
fn Diary.lacking(self, spell: Spell, past: [Event]) -> List<Text> {
  spell.wish.numbers().filter_map(((title, number)) => {
    page = title.page(number)
    if @damage.gap(title, number) is not none { return none }
    if past.any(event => event.call == page and event.code == 0) { none } else { page }
  })
}

// This run has fetched the volume, no other scanner has it, and this one hasn't just jammed on it.
fn Diary.is_at_hand(self, volume: Str, scan: Event, past: [Event]) -> Bool {
  start = @starts.last_where(time => time <= scan.at) else panic("a scan follows a start")
  events = past.filter(event => event.volume == volume and event.at >= start)
  trip = events.last_where(event => event.scanner is none) else return false
  if trip.call != "fetch {volume}" or trip.code != 0 or trip.at > scan.at - notice { return false }

  not events.any(event => {
    if event.scanner is none { return false }
    if event.scanner != scan.scanner {
      return event.at >= scan.at - fake_library.scan_time - notice
    }

    event.code == 1 and event.at >= scan.at - 1m - notice
  })
}

// Lists each routine page that was begun while an urgent one could have been, and each volume that
// was sent back while a request needed it.
pub fn Diary.complaints(self, events: [Event]) -> List<Text> {
  var complaints = List<Text>()
  for index, event in events {
    if event.code is not none { continue }
    past = events[..index]
    is_routine_scan = event.scanner is not none and not @spells.any(spell => {
      spell.wish.is_urgent and spell.is_recent(event.at) and spell.wish.pages().has(event.call)
    })

    for spell in @spells.filter(each => each.has_lasted(event.at)) {
      for page in @lacking(spell, past) {
        volume = page[..1]
        if event.call == "return {volume}" {
          complaints.push("{volume} went back while {page} was needed")
        }

        if is_routine_scan and spell.wish.is_urgent and @is_at_hand(volume, event, past) {
          complaints.push("{event.call} went ahead of {page}, which was urgent")
        }
      }
    }
  }

  complaints
}
