// What's kept of an unfinished sheet. Each shape's has a record of its own, so no save or damage
// can reach another.
import json { Json }
import ./attempt { Attempt }
import ./design { Design }
import ./geometry { Line }
import ./listings { Listing }
import ./outline { Outline, codes_differ }
import ./session { Session }
import ./shapes { Shape }
import ./target { Target, is_same_shape }

// Help is kept too, or a reload would turn silver into gold.
pub data Sheet { creases: List<Line>, was_helped: Bool }
pub Sheet is Json { is_saved = true }

pub fn key_of(target: Target) -> Text {
  match target {
    :supplied(shape) => shape.name
    :drawn(design, _) => drawn_key(design.outline)
  }
}

pub fn drawn_key(outline: Outline) -> Text { "drawn-{outline.code()}" }

// No two shapes share a record.
pub proof fn keys_differ(target: Target, other: Target) {
  claim (key_of(target) == key_of(other)) == is_same_shape(target, other)

  if target is :drawn(design, _) and other is :drawn(other_design, _) {
    codes_differ(design.outline.half, other_design.outline.half)
  }
}

// The one of the twelve, or of My shapes, whose sheet has this key.
pub fn target_with(key: Str, listings: [Listing]) -> Target? {
  claim if result is some(target) { key_of(target) == key }

  if Shape.from_name(key) is some(shape) { return :supplied(shape) }
  listing = try listings.first_where(listing => drawn_key(listing.outline) == key)
  :drawn(try Design.of(listing.outline), listing.name)
}

// There's nothing to keep of a sheet that's flat, or has been cut.
pub fn sheet_of(session: Session) -> Sheet? {
  claim (result is none)
    == (session.attempt.paper.folds.size == 0 or session.attempt.blade is not none)
  claim if result is some(sheet) { sheet.is_of(session) }

  creases = session.attempt.paper.folds
  if creases.is_empty() or session.attempt.is_cut() { return none }
  Sheet { creases, was_helped: session.was_helped }
}

// Makes the folds again, as the player did, so each can be undone. A record may hold anything, so
// it's none unless every one of them can be made.
pub fn Sheet.resumed(self, target: Target) -> Session? {
  claim if result is some(session) {
    identical(session.attempt.target, target) and @is_of(session) and not session.attempt.is_cut()
  }

  // No damage gives a player more folds than the limit, or paper that's been stretched.
  claim if result is not none {
    @creases.size <= target.puzzle().limit and every crease in @creases { is_sound(crease) }
  }

  var session = Session(target)
  if not @replay(crease => session.fold(crease)) { return none }
  if @was_helped { session.note_help() }
  session
}

// Whether it would come back. Only laying a sheet out may make a session, so this makes none.
pub fn Sheet.fits(self, target: Target) -> Bool {
  var attempt = Attempt(target)
  @replay(crease => attempt.fold(crease))
}

// Hands each crease to `fold` in turn. Returns whether there were any, and all could be made.
fn Sheet.replay(self, fold: fn(Line) -> Bool) -> Bool {
  for crease in @creases {
    if not is_sound(crease) or not fold(crease) { return false }
  }

  not @creases.is_empty()
}

// It has just the session's folds, in their order, and its help.
pub spec fn Sheet.is_of(self, session: Session) -> Bool {
  identical(@creases, session.attempt.paper.folds) and @was_helped == session.was_helped
}

// A fold would stretch the paper if the crease's normal had any other length than 1.
fn is_sound(crease: Line) -> Bool { (crease.normal.length() - 1.0).abs() < 1e-12 }
