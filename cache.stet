// Hints that start fetching memory into the processor's cache. None of them changes any result.

pub const line_size = 64

// Fetches the `size` bytes from `start` on. They needn't exist.
pub inline fn prefetch(bytes: [u8], start: Size, size: Size) {
  for at in 0..size by line_size { bytes.prefetch(start + at) }
}
