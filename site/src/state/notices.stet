// The short messages that come and go over the page, one copy of each at a time.
import widgets/toasts { Kind }
import ./taps

data Notice { key number: Int, text: Text, kind: Kind }

// As with plain toasts, one more replaces the oldest, but an error isn't counted or replaced.
const most_showing = 3

var showing: List<Notice> = []
var given = 0

// A repeat takes its copy's place, so that the last notice is always of what has just happened.
pub action show(text: Text, kind: Kind = :info) {
  @showing.retain(notice => notice.text != text)
  @given += 1
  @showing.push(Notice { number: @given, text, kind })

  passing = @showing.filter(notice => notice.kind is not :error)
  if passing.size > most_showing { forget(passing[0].number) }
}

fn forget(number: Int) { @showing.retain(notice => notice.number != number) }

pub view Notices() {
  // The list doesn't hear a click on a toast's ×, and it hears the lift before the page does.
  fn lift(event: PointerEvent) {
    taps.note_lift(event)
    taps.pause()
  }

  <toasts.ToastList on.pointerup={lift(event)}/>
  for notice in @showing { <Toast notice={notice}/> }
}

// Only a toast with a button can be taken back, which happens when its task is stopped. The button
// isn't wanted, so style.css hides it.
view Toast(notice: Notice) {
  task stay {
    _ = await toasts.show_with_button(notice.text, "OK", kind: notice.kind, duration: 5s)
    forget(notice.number)
  }
}
