// The rules of one user's quota. Nothing here reads the clock or the store.
import json { Json }

// The top of the range is the largest integer that every JSON reader keeps exactly, about 9 PB.
pub type ByteCount = Int where 0 <= it < 1 << 53

pub type GraceSeconds = Int where 0 <= it <= 10 * 365 * 86_400

pub data Limits {
  rearm_bytes: ByteCount,
  soft_bytes: ByteCount,
  hard_bytes: ByteCount,
  grace_seconds: GraceSeconds = 7 * 86_400,
}
  where rearm_bytes < soft_bytes <= hard_bytes,
    "must have rearm_bytes below soft_bytes, and soft_bytes at most hard_bytes"

pub Limits is Json
