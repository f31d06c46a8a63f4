#!/bin/sh
# However an input and an output are named, a run that would write over its input is refused, and
# changes nothing. This runs the built program, $PROGRAM, in an empty folder.
set -eu

mkdir given
cat > given/packets <<'END'
coarse,fine,received
100,0,2020-01-01T00:00:00Z
150,0,2020-01-01T00:00:50Z
200,0,2020-01-01T00:01:40Z
END
printf 'coarse,fine\n150,64\n' > given/ticks
echo 'coarse > 0' > given/filter
echo 'an old report' > given/report

fit='"$PROGRAM" fit --subticks 256 --tolerance 0.001'
convert='"$PROGRAM" convert'
sh -c "$fit given/packets --report report --out given/table" 2> err

# Runs a command in which `file` starts as a copy of a given one, and has two other names.
check() {
  given=$1 expected_code=$2 command=$3
  rm -f file soft hard other
  cp "given/$given" file
  ln -s file soft
  ln file hard
  code=0
  sh -c "$command" > out 2> err || code=$?
  if [ "$code" != "$expected_code" ] || ! cmp -s file "given/$given"; then
    echo "$command: expected exit code $expected_code and an unchanged file, but got $code: $(cat err)"
    exit 1
  fi
}

# Tries each way to send a command's output to the file, and then to another one.
check_outputs() {
  for output in '--out file' '--out soft' '--out hard' '>> file' '--out /dev/stdout >> file'; do
    check "$1" 2 "$2 $output"
  done
  for output in '--out other' '> other' '| cat' '> /dev/null'; do check "$1" 0 "$2 $output"; done
}

for input in file soft '- < file' '/dev/stdin < file'; do
  check_outputs packets "$fit $input --report report"
  check_outputs ticks "$convert $input --table given/table"
  for name in file soft hard; do check packets 2 "$fit $input --report $name"; done
done

for input in file soft '/dev/stdin < file'; do
  check_outputs filter "$fit given/packets --filter-file $input --report report"
  check_outputs table "$convert given/ticks --table $input"
  check_outputs table "$fit given/packets --extend $input --report report"
  check filter 2 "$fit given/packets --filter-file $input --report file"
  check table 2 "$fit given/packets --extend $input --report file"
done

# Nor may the table and the report be one file.
for output in '--out file' '--out hard' '>> file' '>> soft'; do
  check report 2 "$fit given/packets --report file $output"
done

# The message says what clashed, even if the shell named the file by redirecting a stream.
expect_message() {
  grep -qF -- "$1" err || { echo "expected '$1', but got: $(cat err)"; exit 1; }
}

check packets 2 "$fit - --report file < file"
expect_message '--report is one of the inputs'
check report 2 "$fit given/packets --report both > both"
expect_message 'are the same file'

# Streams that aren't files have nothing to lose.
check packets 0 "cat file | $fit - --report /dev/null > /dev/null"
check packets 0 "$fit - --report /dev/stdout < file | cat"
check packets 0 "$fit - --report report <<END
$(cat given/packets)
END"
