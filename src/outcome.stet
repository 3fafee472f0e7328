// How things stand at the end of a run.
import ./allocation { Holders }
import ./items { Member }
import ./ledger { Ledger }
import ./tree { Reading, Scan }

// A run that's stopped ends by its signal, so that code is only a fallback.
pub table Outcome | exit_code: u8 {
  all_well        | 0
  needs_attention | 3
  stopped         | 1
}

// Wherever a file could be was read, and each member whose file was found has all that it asks for.
pub spec fn has_everything(scan: Scan, holders: Holders) -> Bool {
  scan.blind_spot() is none and every member, reading in scan.found {
    match reading {
      :complete(wished) => every item in wished { holders.get(item) == member }
      :unconfirmed(version) => every item in version.contents { holders.get(item) == member }
      :absent | :unusable(_) => false
    }
  }
}

// Compares the files themselves with the holders. A refusal or a conflict leaves someone short,
// and so may a folder that wasn't read.
pub fn judge(scan: Scan, ledger: Ledger) -> Outcome {
  claim (result is :all_well)
    == (has_everything(scan, ledger.holders)
      and ledger.problems.is_empty()
      and not ledger.has_overdue())

  is_all_well = scan.blind_spot() is none
    and ledger.problems.is_empty()
    and not ledger.has_overdue()
    and scan.found.all((member, reading) => is_granted(reading, member, ledger.holders))
  if is_all_well { :all_well } else { :needs_attention }
}

fn is_granted(reading: Reading, member: Member, holders: Holders) -> Bool {
  match reading {
    :complete(wished) => wished.all(item => holders.get(item) == member)
    :unconfirmed(version) => version.contents.all(item => holders.get(item) == member)
    :absent | :unusable(_) => false
  }
}
