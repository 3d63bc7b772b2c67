// The lemmas behind the claims about the vector path.
part of rows

proof fn pair_adds_its_rows(stencil: Stencil, text: [u8], row: Int, size: Int) {
  require row >= 0,
    stencil.fits_rows(text, row),
    stencil.fits_bytes(text, row * stencil.stride, size)
  claim if size >= stencil.stride { stencil.fits_rows(text, row + 1) }
  claim if size >= 2 * stencil.stride { stencil.fits_rows(text, row + 2) }
}

proof fn block_adds_its_rows(stencil: Stencil, text: [u8], row: Int, more: Int) {
  require row >= 0, row * stencil.stride <= text.size
  require stencil.fits_rows(text, row), stencil.fits_rows(text[row * stencil.stride..], more)
  claim stencil.fits_rows(text, row + more)

  prove every later in row..row + more {
    stencil.fits_bytes(text, later * stencil.stride, stencil.stride)
  } by {
    prove stencil.fits_bytes(
      text[row * stencil.stride..],
      (later - row) * stencil.stride,
      stencil.stride,
    )
  }
}
