test only_erases {
  "deleteContentBackward", "Call", "Cal", 3         => true
  "deleteByCut", "Call", "", 0                      => true
  "insertText", "Call", "C", 1                      => false
  "insertFromPaste", "Call", "all", 3               => false
  "insertCompositionText", "Café Sam", "Caf Sam", 3 => true
  "insertCompositionText", "Call", "Call", 4        => true
  "insertCompositionText", "Call", "x", 1           => false
  "insertCompositionText", "Cal", "Call", 3         => false
}
