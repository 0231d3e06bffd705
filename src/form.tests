// How scenes fill in the answer form, and read it back.
import test_tabs { BrowserTab, css }
import ../share/readings { Feeling }
import ./answers { Reply }

// All that a form holds.
pub data Entered { with_it: Feeling?, without_it: Feeling?, comment: Text }

pub fn Entered.new(reply: Reply?) -> Entered {
  Entered {
    with_it: reply?.pair.with_it,
    without_it: reply?.pair.without_it,
    comment: reply?.comment else "",
  }
}

pub fn entered_on(tab: BrowserTab) -> Entered {
  Entered {
    with_it: chosen(tab, "with_it"),
    without_it: chosen(tab, "without_it"),
    comment: tab.value("Anything to add?"),
  }
}

fn chosen(tab: BrowserTab, half: Str) -> Feeling? {
  Feeling.all.first_where(it => tab.is_checked(button_for(half, it)))
}

fn button_for(half: Str, feeling: Feeling) -> Text {
  css("input[name={half}][value={feeling.name}]")
}

// How the form reads the pair that it holds.
pub fn reading_on(tab: BrowserTab) -> Text { tab.texts(css(".preview .reading")).join("") }

pub fn pick(tab: BrowserTab, with_it: Str, without_it: Str) {
  tab.click("{with_it} with it")
  tab.click("{without_it} without it")
}

pub type Means = key | click

// One thing that can be done to the form.
pub type Entry =
  | with_it(Feeling, Means)
  | without_it(Feeling, Means)
  | new_comment(u8)
  | longer_comment

// Returns what a form that had `held` should now hold.
pub fn enter(tab: BrowserTab, entry: Entry, take held: Entered) -> Entered {
  match entry {
    :with_it(feeling, means) => {
      choose(tab, "with_it", 1, feeling, means)
      held.with_it = feeling
    }
    :without_it(feeling, means) => {
      choose(tab, "without_it", 4, feeling, means)
      held.without_it = feeling
    }
    :new_comment(days) => {
      held.comment = "We lose {days} days."
      tab.type("Anything to add?", held.comment)
    }
    :longer_comment => {
      held.comment += "Handy. "
      tab.type("Anything to add?", held.comment)
    }
  }

  held
}

fn choose(tab: BrowserTab, half: Str, first_key: Int, feeling: Feeling, means: Means) {
  match means {
    :key => tab.press_in("Skip", "{first_key + Int(feeling)}")  // outside the comment
    :click => tab.click(button_for(half, feeling))
  }
}
