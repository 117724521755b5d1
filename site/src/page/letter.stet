// The sheets of paper beside the cards, which hold a message to copy or a short list.
import icons { Icon }
import widgets/toasts

pub view Sheet(title: Str, button: view() = view() {}, children: view()) {
  <section class="letter" aria-label={title}>
    <header><h2>{title}</h2>button()</header>
    children()
  </section>
}

// A sheet that only says why it's empty.
pub view Note(title: Str, children: view()) {
  <Sheet title={title}><Hint>children()</Hint></Sheet>
}

pub view Hint(children: view()) {
  <p class="muted">children()</p>
}

// A list whose items each have some words, and then their buttons.
pub view Items(children: view()) {
  <ul class="items">children()</ul>
}

// A row of fields.
pub view Fields(children: view()) {
  <div class="fields">children()</div>
}

pub view Letter(title: Str, noun: Str, text: Str) {
  <Sheet title={title}>
    view button() { <CopyButton noun={noun} text={text}/> }
    <Message text={text}/>
  </Sheet>
}

pub view Message(text: Str) {
  <p class="text">{text}</p>
}

pub view CopyButton(noun: Str, text: Str) {
  action copy_text() {
    skip if running

    if await Clipboard.write(text) {
      toasts.show("Copied {noun}.", kind: :success)
    } else {
      toasts.show(
        "This browser wouldn't copy it. Select the text and copy it by hand.",
        kind: :error,
      )
    }
  }

  <button class="small primary" aria-label="Copy {noun}" on.click={copy_text()}>
    <Icon name={icons.clipboard}/>"Copy"
  </button>
}
