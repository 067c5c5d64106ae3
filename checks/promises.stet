// The programs in this folder check promises that only an optimized build at full size can show.
// The scripts in test/ run them.

pub data BrokenPromise { subject: Text, promise: Text }

pub fn check(subject: Str, promise: Str, is_kept: Bool) {
  if not is_kept { fail BrokenPromise { subject, promise } }
}
