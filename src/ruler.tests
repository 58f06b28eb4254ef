test "the samples reach the last pixel of any picture, and go no further" {
  extent = each(20, 1 << 30, (1 << 30) + 1, (1 << 30) + 2, (1 << 31) - 1)
  axis = Ruler { first_dot: F64(extent) - 15.0, dot_pixels: 6.0, extent }
  expect axis.patch_samples(0).map(pixel => extent - pixel) == [16, 15, 14, 10, 9, 8, 4, 3, 2]
  expect axis.patch_samples(1).all(pixel => pixel == extent - 1)
}
