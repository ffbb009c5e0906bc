// The letters that guests are sent, and the outbox in which each guest's letters wait.
import ./command { Name }
import ./screen

pub type Kind =
  | news    // what a guest is told unasked
  | answer  // what they're told because of a line of their own
  | talk    // what somebody said, even if it was that guest

pub data Letter { to: Name, text: Text, kind: Kind }

// An outbox holds three measures to this limit:
// - `size`, which counts everything. Talk that would take that over the limit is dropped.
// - `size_without_talk`. While that's over, the guest is too far behind, and their commands wait.
// - `news_size`. News that would take that over the limit cuts the guest off.
// So talk never counts against a guest, and one who only asked for too much can still catch up.
pub const max_outbox_size = 64 << 10

const page_size = 2 << 10

// What a guest has yet to be sent. If `is_last` is set, their connection ends after that.
//
// A change copies each outbox that it adds to, within the memory limit of whichever connection made
// it. So all but the last page are frozen, and the copy is small however far behind the guest is.
pub type Outbox {
  full_pages: List<Frozen<Text>> = [],
  last_page: Text = "",
  news_size: Size = 0,
  answer_size: Size = 0,
  talk_size: Size = 0,
  pub readonly is_last: Bool = false,
}
  claim @last_page.size < page_size

  // Each byte that's waiting is counted once.
  claim @news_size + @answer_size + @talk_size
    == @full_pages.sum(page => page.value.size) + @last_page.size

pub fn Outbox.new() -> Outbox { Outbox {} }

pub fn Outbox.text(self) -> Text { @full_pages.map(page => page.value).join("") + @last_page }

pub fn Outbox.size(self) -> Int { @size_without_talk() + @talk_size }

fn Outbox.size_without_talk(self) -> Int { @news_size + @answer_size }

pub fn Outbox.is_too_far_behind(self) -> Bool { @is_last or @size_without_talk() > max_outbox_size }

pub fn Outbox.add(edit self, letter: Letter) {
  // Talk neither cuts a guest off nor brings that any closer.
  claim if letter.kind is :talk {
    @is_last == old @is_last and @news_size == old @news_size and @answer_size == old @answer_size
  }

  // Nothing follows a guest's last mail.
  claim if old @is_last { identical(self, old self) }

  if @is_last { return }
  if letter.kind is :talk and @size() + letter.text.size > max_outbox_size { return }
  @is_last = letter.kind is :news and @news_size + letter.text.size > max_outbox_size

  text: Str = if @is_last { screen.fell_behind } else { letter.text }
  match letter.kind {
    :news => @news_size += text.size + 1
    :answer => @answer_size += text.size + 1
    :talk => @talk_size += text.size + 1
  }

  @last_page.add("{text}\n")
  if @last_page.size >= page_size { @full_pages.push(Frozen.of(replace(edit @last_page, ""))) }
}

pub fn Outbox.take_all(edit self) -> Outbox {
  claim identical(result, old self) and @size() == 0 and @is_last == old @is_last

  replace(edit self, Outbox { is_last: @is_last })
}
