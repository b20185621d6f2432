// The medals, which are kept in the browser.
import storage
import ./medals { Medal, Medals, key_of, medal_for }
import ./session { Session }

live saved = storage.records<Medal>("one-straight-snip-medals")

// Earlier pages kept all the medals in one text, and put it aside if they couldn't read it.
live older = storage.slot("one-straight-snip", Medals {}, from_text: salvage)
live set_aside = storage.slot("one-straight-snip.unread", Medals {}, from_text: salvage)

pub live earned = Medals.recorded(@saved.all).joined(@older.value).joined(@set_aside.value)

// It's true for a moment after the page opens, and `earned` may lack some medals until then.
pub live is_loading = @saved.is_loading

fn salvage(text: Str) -> Medals? { Medals.salvaged(text) }

pub fn award(session: Session, medal: Medal) {
  // Every caller has to prove that this is just what the session's cut earned.
  proved require medal_for(session.attempt, session.was_helped) == medal

  @saved.set(key_of(session.attempt.target, medal), medal)
}
