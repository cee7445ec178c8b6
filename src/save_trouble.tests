test SaveTrouble.message {
  :no_home             => "HOME isn't set"
  :unusable_lock_file  => "can't open .lock file"
  :other_file          => "another file is there"
  :interrupted         => "it was interrupted"
  :disk(:exists)       => "another file is there"
  :disk(:changed)      => "another file is there"
  :disk(:read_only)    => "the disk is read-only"
  :disk(:invalid)      => "its path isn't valid"
  :disk(:other)        => "the disk failed"
  :disk(:cross_device) => "cross device"
}
