// What the answer form holds: which pair it shows, and which saved answer a save may replace.
import calls { Edit }
import editing { Draft }
import ../../share/readings { Feeling }
import ../../src/answers { Question, Reply }

// A draft of the saved answer would keep just the fields that were changed, and join them to
// whatever is saved later. So the form's draft is none until the first edit, and then has all this.
// Devices keep it for months, so a change to its shape has to let older ones open.
pub data BegunAnswer { began_from: Reply?, reply: Reply }

// The form holds `draft`, so that it's kept on the device, and stores whatever `on.edit` gives it.
pub helper answering(question: Question, draft: Draft<BegunAnswer?>, on.edit: Draft<BegunAnswer?>) {
  pub live shown = filled_in(draft, question.reply)
  pub live saved_has_changed = @shown.began_from.value() != question.reply
  live shown_prompt = calls.deciding_on(question.prompt)

  // The saved answer as it was when the form appeared, or last stopped a save. A later change may
  // have come too late to be read.
  var last_read = question.reply

  // The server refuses a save unless this is the answer that it has.
  live may_replace = if @saved_has_changed { @last_read } else { question.reply }

  // Each edit starts from all that's shown, so the draft never has just the part that was edited.
  pub fn pick_with_it(feeling: Feeling) {
    var edited = copy @shown
    edited.reply.pair.with_it.set(feeling)
    on.edit(edited)
  }

  pub fn pick_without_it(feeling: Feeling) {
    var edited = copy @shown
    edited.reply.pair.without_it.set(feeling)
    on.edit(edited)
  }

  pub fn type_comment(text: Str) {
    var edited = copy @shown
    editing.enter(edit edited.reply.comment, text)
    on.edit(edited)
  }

  // Call this before reading the form for `save`. Half a pair may have given way to a saved one.
  pub fn complete_draft() {
    if @saved_has_changed { on.edit(@shown) }
  }

  // If nothing was begun, this saves the saved answer again.
  pub fn save(begun: BegunAnswer?) {
    reply = if begun is some(edited) { some(edited.reply) } else { question.reply }
    change = Edit.of(@may_replace, reply)
    _ = await Server.answers.save(question.round.number, @shown_prompt.seen, change) catch error {
      @last_read = question.reply
      fail error
    }
  }
}

// Until the draft has a whole pair, the form shows the saved one, if there is one.
fn filled_in(draft: Draft<BegunAnswer?>, saved: Reply?) -> Draft<BegunAnswer?> {
  var shown = draft
  if not draft.is_on() {
    shown.switch(true)
    shown.began_from.set(saved)
  }

  if saved is some(reply) and draft.reply.pair.value() is none {
    shown.reply.pair.set(reply.pair)
    if draft.reply.comment.text().is_empty() { shown.reply.comment.set(reply.comment) }
  }

  shown
}
