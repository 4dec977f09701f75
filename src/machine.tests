test target {
  0x1234_5678, 100 => none
  0x0000_0009, 100 => 108
  0xffff_fff9, 100 => 92
  0x0000_0002, 100 => 100
  0xffff_fffe, 100 => 96
  0x0000_1003, 100 => 0x1000
}

test reference {
  :call, 100, 108       => 0x0000_0009
  :branch, 100, 96      => 0xffff_fffe
  :address, 100, 0x1000 => 0x0000_1003
  :call, 0xffff_fffc, 0 => 0x0000_0005
  :call, 0, 0xffff_fffc => 0xffff_fffd
}
