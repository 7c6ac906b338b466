// Generated days at the library, and what each request should get. Nothing here calls the worker's
// own code.
import ./fake_library

pub type Member = ann | bo | cy
pub type Topic = debate | speech

// The catalog has gaps in Digests, and has no Essays.
pub type Title = acts | bills | codes | digests | essays
pub type Small = Int where 1 <= it <= 4
pub data Cited { title: Title, first: Small, count: Small }

// Which request, and what its file says.
pub data Slot { member: Member, topic: Topic }
pub data Wish { is_urgent: Bool, first: Cited, second: Cited }

// Trouble that passes, and so never makes a gap.
pub type Hiccup =
  | two_blurs(Title, Small)
  | jam(Title, Small)
  | failed_fetch(Title, has_moved: Bool)
  | failed_return(Title, has_moved: Bool)

pub type Halt = stop | kill | power_cut

pub type Action = ask(Slot, Wish) | cancel(Slot) | wait(Small) | hiccup(Hiccup) | restart(Halt)

pub type Actions = List<Action> where it.size <= 20

// Trouble that lasts all day, so that the gaps are the same in any order of events.
pub data Damage { lost: Title?, blurry: Small?, fragile: Small? }

// A page as the fakes name it.
fn Title.volume(self) -> Text { @name[..1] }
fn Title.page(self, number: Int) -> Text { "{@volume()}{number}" }

// Returns the call that goes wrong, and the exit codes that it gives.
pub fn Hiccup.answer(self) -> (Text, List<u8>) {
  match self {
    :two_blurs(title, number) => (title.page(number), [3, 3])
    :jam(title, number) => (title.page(number), [1])
    :failed_fetch(title, has_moved) => ("fetch {title.volume()}", [trip_failure(has_moved)])
    :failed_return(title, has_moved) => ("return {title.volume()}", [trip_failure(has_moved)])
  }
}

fn trip_failure(has_moved: Bool) -> u8 {
  if has_moved { fake_library.late_failure } else { 1 }
}

// Returns the calls that always go wrong, each with its exit code.
pub fn Damage.answers(self) -> List<(Text, u8)> {
  var answers = List<(Text, u8)>()
  if @lost is some(title) { answers.push(("fetch {title.volume()}", 3)) }
  if @blurry is some(number) { answers.push((Title.acts.page(number), 3)) }
  if @fragile is some(number) { answers.push((Title.bills.page(number), 4)) }
  answers
}

fn Damage.gap(self, title: Title, number: Int) -> Text? {
  match (title, number) {
    (:essays, _) => "the catalog has no volume with this title"
    (:digests, 3 | 4) => "the library's copy lacks this page: torn out"
    (:digests, 6 | 7) => "the volume has no page with this number"
    _ if @lost == title => "the stacks couldn't supply the volume"
    (:acts, _) if @blurry == number => "the page came out blurred every time that it was tried"
    (:bills, _) if @fragile == number => "the page can't be scanned in its present condition"
    else => none
  }
}

pub fn Wish.text(self) -> Text {
  lines = [@first, @second].map(cited => {
    "{cited.title}, pp. {cited.first}-{cited.first + cited.count - 1}"
  })

  "{if @is_urgent { "urgent" } else { "" }}\n{lines.join("\n")}"
}

fn Wish.numbers(self) -> List<(Title, Int)> {
  [@first, @second].flat_map(
    cited => List.filled_by(cited.count, i => (cited.title, cited.first + i))
  )
}

pub fn Wish.pages(self) -> List<Text> { @numbers().map(((title, number)) => title.page(number)) }

// Returns each entry of the complete extract, as its citation and then its image or its gap.
pub fn Wish.entries(self, damage: Damage) -> List<(Text, Text)> {
  @numbers().map(((title, number)) => {
    ("{title}, p. {number}", damage.gap(title, number) else title.page(number))
  })
}
