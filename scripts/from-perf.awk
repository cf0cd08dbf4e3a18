# Converts the output of Linux's perf to a recording:
#
#   perf record -g -- COMMAND
#   perf script --ns -F tid,time,ip,sym | awk -f scripts/from-perf.awk
#
# A semicolon in a function's name becomes a colon, as it does for a flame graph.

function finish_sample() {
  if (start != "") print start (depth > 0 ? "\t" frames : "")
  start = ""
  depth = 0
}

# A pipe doesn't carry the exit code, so the output also ends with a line that pack refuses.
function refuse(problem) {
  print "from-perf: " problem > "/dev/stderr"
  print "from-perf failed"
  has_failed = 1
  exit 1
}

# A frame is an address and a name. The innermost comes first.
/^\t/ && start != "" {
  sub(/^[ \t]*[0-9a-f]+ /, "")
  gsub(/;/, ":")
  frames = depth++ > 0 ? $0 ";" frames : $0
  next
}

# A sample starts with its thread and its time. The time stays as text, since awk would round it.
NF == 2 && $2 ~ /^[0-9]+\.[0-9]+:$/ {
  finish_sample()
  time = $2
  gsub(/[.:]/, "", time)
  while (time ~ /^0./) time = substr(time, 2)
  start = time "\t" $1
  next
}

# It ends with an empty line.
/^$/ {
  finish_sample()
  next
}

{ refuse("line " NR " is neither a sample nor one of its frames") }

END {
  if (has_failed) exit 1
  if (time == "") refuse("there are no samples")
  if (start != "") refuse("the last sample is cut short")
}
