// How the programs in test/ report a wrong answer.

pub data Mismatch { subject: Text }

pub fn verify(subject: Str, is_right: Bool) {
  if not is_right { fail Mismatch { subject } }
}
