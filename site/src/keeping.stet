// Remembers whether the painting has been kept, and has the browser ask before it's lost if not.
import browser
import router
import ./workshop

// A painting, as it stood when its sheet had so many drops on it.
pub data Snapshot { sheet: Int, drops: Int }

var kept: Snapshot? = none

pub live snapshot = Snapshot { sheet: workshop.sheet_number, drops: workshop.painted.total() }

task guard_the_painting {
  run while @snapshot.drops > 0 and @kept != some(@snapshot)

  await router.ask_before_leaving("Leave without keeping the painting?")
}

// Making a file takes time, in which more may be painted. So these are told what the file shows.
pub fn count_as_kept(shown: Snapshot) { @kept = shown }

pub fn download(file: File, shown: Snapshot) {
  Files.download(file)
  count_as_kept(shown)
}
