// The medals, which are kept in the browser.
import storage
import ./medals { Medal, Medals, medal_for }
import ./session { Session }

live saved = storage.slot("one-straight-snip", Medals {}, from_text: salvage)

// Where a page that couldn't read the medals put them aside, before it saved over them.
live set_aside = storage.slot("one-straight-snip.unread", Medals {}, from_text: salvage)

pub live earned = @saved.value.joined(@set_aside.value)

fn salvage(text: Str) -> Medals? { Medals.salvaged(text) }

pub fn award(session: Session, medal: Medal) {
  // Every caller has to prove that this is just what the session's cut earned.
  proved require medal_for(session.attempt, session.was_helped) == medal

  shape = session.attempt.shape
  @saved.change(it => it.award(shape, medal))
}
