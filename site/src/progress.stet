// The medals, which are kept in the browser.
import ./medals { Medal, Medals, key_of, medal_for }
import ./session { Session }
import ./vault

pub live earned = Medals { records: vault.medals, legacy: vault.legacy_medals }

pub fn award(session: Session, medal: Medal) {
  // Every caller has to prove that this is just what the session's cut earned.
  proved require medal_for(session.attempt, session.was_helped) == medal

  // That medal is saved, in that shape's own record, and no other is.
  claim vault.save_medal called
  claim before vault.save_medal(key, saved) {
    key == key_of(session.attempt.target.id(), medal) and saved == medal
  }

  vault.save_medal(key_of(session.attempt.target.id(), medal), medal)
}
