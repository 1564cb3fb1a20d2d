// One database's restore, from the first proposal to the last step.
import bytes { Bytes }
import ./piece { Name, Piece }
import ./plan { Plan }
import ./rejection { Rejection }

// Losing data takes a word of its own, so that nobody agrees to it out of habit.
pub type Consent = confirm | settle

pub type Restore {
  pub readonly plan: Plan,
  pub readonly is_confirmed: Bool = false,
  pub readonly done: Size = 0,  // How many pieces are in the database.
}
  claim @done <= @plan.chain.pieces.size

pub Restore is Bytes

pub fn Restore.new(take plan: Plan) -> Restore {
  claim not result.is_confirmed and result.current_piece() is none

  Restore { plan }
}

// The piece that the technician has been told to load.
pub fn Restore.current_piece(self) -> Piece? {
  if @is_confirmed { @plan.chain.pieces.get(@done) } else { none }
}

pub fn Restore.is_finished(self) -> Bool { @is_confirmed and @done == @plan.chain.pieces.size }

pub fn Restore.is_under_way(self) -> Bool { @is_confirmed and not @is_finished() }

pub fn Restore.confirm(edit self, number: Int, consent: Consent) {
  // A plan is accepted just by its own number, and one that ends early just by settling for it.
  claim succeeds
    == (not old @is_confirmed and number == @plan.number and match consent {
      :confirm => @plan.reach is :exact
      :settle => @plan.reach is :earlier(_, _)
    })

  claim if succeeds { @is_confirmed and @plan == old @plan } else { self == old self }

  if number != @plan.number { fail Rejection.stale_plan }
  if @is_confirmed { fail Rejection.already_confirmed }
  match @plan.reach {
    :exact => if consent is :settle { fail Rejection.nothing_to_settle(number) }
    :earlier(_, _) => if consent is :confirm { fail Rejection.must_settle(number) }
    :nowhere => fail Rejection.no_route
  }

  @is_confirmed = true
}

// The piece is named so that a line that's sent twice can't skip a step.
pub fn Restore.finish_step(edit self, name: Name) {
  claim succeeds == ((old self).current_piece() is some(piece) and piece.name == name)
  claim @done == old @done + if succeeds { 1 } else { 0 }

  current = @current_piece() else fail Rejection.no_step
  if current.name != name { fail Rejection.wrong_piece(current.name) }
  @done += 1
}
