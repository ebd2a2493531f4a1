// Decides whether the server may start on a folder. The store creates whatever it doesn't find, and
// has no call that only looks, so this goes by the sizes of its two journal files.
import io
import settings

const header_size = 64

// Fails, with exit code 2, unless the folder holds saved data or is meant to be new, but not both.
pub fn check(folder: Path, is_new: Bool) {
  claim never uses files except [io.stat]

  has_data = holds_data(folder)
  if has_data and is_new {
    fail settings.invalid("--data", "{folder} already holds saved data, so start without --new")
  }

  if not has_data and not is_new {
    fail settings.invalid(
      "--data",
      "there's no saved data in {folder}. Check the folder, or use --new to start with no alarms",
    )
  }
}

// Damaged data counts too, so that the store reports it and `--new` leaves it alone.
pub fn holds_data(folder: Path) -> Bool {
  first = io.stat("{folder}/state.0")?.size else 0
  second = io.stat("{folder}/state.1")?.size else 0

  // A first start writes less than a header to the first file, and then a header to the second. If
  // it got no further, it saved nothing.
  if 0 < first < header_size { second > header_size } else { max(first, second) >= header_size }
}
