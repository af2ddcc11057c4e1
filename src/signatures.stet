// How the record shows who made an entry.
import time
import ../share/schedules { today }
import ./account
import ./state { State }

pub data Signature { name: Text, is_general_secretary: Bool, day: time.Date }

// This goes by the saved signature alone, so no later change of name or role can alter it.
pub spec fn Signature.shows(self, saved: state.Signature) -> Bool {
  @day == today(saved.at)
    and if saved.signer is some(signer) {
      @name == signer.name and @is_general_secretary == signer.is_general_secretary
    }
}

pub fn Signature.new(db: State, saved: state.Signature) -> Signature {
  day = today(saved.at)
  match saved.signer {
    some(signer) => Signature {
      name: signer.name,
      is_general_secretary: signer.is_general_secretary,
      day,
    }
    none => Signature { name: account.name_of(db, saved.user_id), is_general_secretary: false, day }
  }
}
