# For the scripts in test/ to source. It's in a folder so that it isn't run as one of them.

# Runs a program on 1, 2, 3, 4, 7 and 16 cores. It has to succeed each time, and the lines that it
# prints which begin with "digest:" have to be the same.
expect_same_digests_on_any_cores() {
  expected=
  for cores in 1 2 3 4 7 16; do
    output=$(STET_CORES=$cores "$@") || { echo "$* failed on $cores cores: $output"; return 1; }
    digests=$(echo "$output" | grep '^digest:') || { echo "$* printed no digest"; return 1; }
    expected=${expected:-$digests}
    if [ "$digests" != "$expected" ]; then
      printf '%s\n' "$* gave this on one core:" "$expected" "but this on $cores:" "$digests"
      return 1
    fi
  done

  echo "$expected"
}
