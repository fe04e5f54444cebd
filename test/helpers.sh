# What the scripts here share. It's sourced, and isn't a test itself.

# Replaces the records in garden.json, as typing thousands of them would take too long. It reads one
# from each line, in either form, where UNTIL is - for a record with no end:
#   AREA FROM UNTIL manure
#   AREA FROM UNTIL CROP FAMILY HABIT [REPLACES]
write_records() {
  sed '/"records"/,$d' garden.json > settings
  awk 'BEGIN { print "\"records\":[" }
  {
    printf "%s{\"number\":%d,\"event\":", (NR > 1 ? "," : ""), NR
    if ($4 == "manure") {
      printf "\"manure\""
    } else {
      printf "{\"planting\":{\"name\":\"%s\",\"family\":\"%s\",\"habit\":\"%s\",", $4, $5, $6
      printf "\"manure\":\"ignores\"}}"
    }
    printf ",\"area\":\"%s\",\"span\":{\"from\":\"%s\"", $1, $2
    if ($3 != "-") printf ",\"until\":\"%s\"", $3
    printf "}%s}\n", ($7 ? ",\"replaces\":" $7 : "")
  }
  END { print "]}" }' > records
  cat settings records > garden.json
}

# Runs a command, which has to finish within a minute and print the given text. Its output is left
# in the file `out`.
prints() {
  text=$1
  shift
  timeout 60 "$PROGRAM" "$@" > out
  grep -qF -- "$text" out || { echo "$*: expected '$text', but got: $(head -n 5 out)"; exit 1; }
}
