# A helper for the scripts here and in slow/.

le32() {
  for bits in 0 8 16 24; do printf "\\$(printf %o $(($1 >> bits & 255)))"; done
}

# Writes an image of a given size, with one function, `main`. Its constants are a hole in the file.
write_image_of_size() {
  { printf WREN; for number in 24 1 0 $(($2 - 40)) 1 0; do le32 "$number"; done; } > "$1"
  truncate -s $(($2 - 12)) "$1"
  { le32 4; le32 4; printf main; } >> "$1"
}
