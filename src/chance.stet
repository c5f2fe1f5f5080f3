// Draws the random measurements that make each face, thumbprint and crack its own.
import random { Rng }

pub fn uniform(edit rng: Rng, low: F64, high: F64) -> F64 { low + (high - low) * rng.float() }
