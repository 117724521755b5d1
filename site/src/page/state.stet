// What's been pasted and answered, which is saved in the browser, and all that follows from it.
import json { Json }
import storage
import ../lunch/answers { Answers }
import ../lunch/example
import ../reading/chat { read_chat }
import ../reading/receipt_reader { read_receipt }

data Saved { chat: Text = "", receipt: Text = "", answers: Answers = Answers {} }
Saved is Json

live store = storage.slot("lunch", Saved {})

pub live chat_text = @store.value.chat
pub live receipt_text = @store.value.receipt
pub live is_blank = @chat_text.is_blank() and @receipt_text.is_blank()

pub live orders = read_chat(@chat_text)
pub live receipt = read_receipt(@receipt_text)

pub fn set_chat(text: Str) { @store.change(saved => saved.chat = text) }

pub fn set_receipt(text: Str) { @store.change(saved => saved.receipt = text) }

pub fn load_example() {
  @store.set(Saved { chat: example.chat, receipt: example.receipt })
}
