#!/bin/sh
# Runs forms far larger than a real survey through the built program, $PROGRAM.
set -eu

awk 'BEGIN {
  print "list_name,name\nyn,y\nyn,n"
  for (i = 0; i < 200; i++) print "asset,c" i
  for (i = 0; i < 5000; i++) print "village,v" i
}' > choices.csv

# Writes a survey from the awk statements that it's given.
survey() {
  awk "
    function ask(type, name, relevant) { print type \",\" name \",yes,\\\"\" relevant \"\\\"\" }
    function is(name, value) { return \"\${\" name \"} = '\" value \"'\" }
    BEGIN { print \"type,name,required,relevant\"; yn = \"select_one yn\"; $1 }
  " > survey.csv
}

# Checks that the survey prints in full, and that both forms agree on made-up interviews. The page's
# last line is END, unless another is given.
check() {
  "$PROGRAM" print survey.csv choices.csv > paper.txt
  test "$(tail -n 1 paper.txt)" = "${1:-END}"
  "$PROGRAM" compare survey.csv choices.csv --samples 200 > report.txt
  grep -q 'in 200 of 200 interviews' report.txt
}

expect_checkpoints() {
  found=$(grep -c CHECKPOINT paper.txt || true)
  [ "$found" = "$1" ] || { echo "expected $1 checkpoints, but got $found"; exit 1; }
}

echo "20,000 questions that depend on consent"
survey 'ask(yn, "c", ""); for (i = 0; i < 20000; i++) ask(yn, "q" i, is("c", "y"))'
check
expect_checkpoints 0

echo "2,000 questions that each depend on the one before"
survey 'ask(yn, "q0", ""); for (i = 1; i < 2000; i++) ask(yn, "q" i, is("q" (i - 1), "y"))'
check
expect_checkpoints 0

echo "5,000 villages"
survey 'ask("select_one village", "v", ""); for (i = 0; i < 50; i++) ask(yn, "q" i, is("v", "v" i))'
check
expect_checkpoints 0

echo "200 boxes, with a follow-up for each"
survey 'ask("select_multiple asset", "m", "")
  for (i = 0; i < 200; i++) ask(yn, "q" i, "selected(${m}, " "\047c" i "\047)")'
check
expect_checkpoints 199

echo "200 boxes, with a follow-up for each number of ticks"
survey 'ask("select_multiple asset", "m", "")
  for (i = 1; i <= 200; i++) ask(yn, "q" i, "count-selected(${m}) = " i)'
check
expect_checkpoints 0

echo "5,000 boxes, with follow-ups for one tick, for half of them and for all"
survey 'ask("select_multiple village", "m", ""); split("1 2500 5000", counts)
  for (i = 1; i <= 3; i++) ask(yn, "q" i, "count-selected(${m}) = " counts[i])'
check
expect_checkpoints 0
grep -q 'Every question came up' report.txt

echo "10,000 lists, each with a follow-up for several ticks"
survey 'for (i = 0; i < 10000; i++) {
    ask("select_multiple yn", "m" i, ""); ask(yn, "q" i, "count-selected(${m" i "}) > 1")
  }'
check
expect_checkpoints 0

echo "conditions that no order of a diagram suits"
survey 'for (i = 0; i < 60; i++) ask(yn, "q" i, "")
  for (step = 1; step < 60; step += 7) {
    any = "false()"
    for (i = 0; i < 60; i++) any = any " or " is("q" i, "y") " and " is("q" (i + step) % 60, "y")
    ask(yn, "z" step, any)
  }'
check

echo "a group of 2,000 questions under such a condition"
survey 'for (i = 0; i < 60; i++) ask(yn, "q" i, "")
  any = "false()"
  for (step = 1; step < 60; step += 13) {
    for (i = 0; i < 60; i++) any = any " or " is("q" i, "y") " and " is("q" (i + step) % 60, "y")
  }
  ask("begin_group", "g", any)
  for (i = 0; i < 2000; i++) ask(yn, "z" i, "")
  ask("end_group", "", "")'
check
expect_checkpoints 1

for kinds in 12 14 20 100; do
  echo "a group with 200 questions, follow-ups and rosters, for any of $kinds needs that's unmet"
  survey 'ask("select_multiple asset", "need", ""); unmet = "false()"
    for (i = 0; i < '$kinds'; i++) {
      needed = "selected(${need}, \047c" i "\047)"; ask("text", "why" i, needed)
      unmet = unmet " or " needed " and not(selected(${got}, \047c" i "\047))"
    }
    ask("select_multiple asset", "got", ""); ask("begin_group", "g", unmet)
    for (i = 0; i < 200; i++) {
      ask(yn, "q" i, ""); ask("text", "f" i, is("q" i, "y"))
      if (i % 20 == 0) { ask("begin_repeat", "r" i, ""); ask(yn, "a" i, ""); ask("end_repeat", "", "") }
    }
    ask("end_group", "", "")'
  "$PROGRAM" print survey.csv choices.csv > paper.txt
  expect_checkpoints "$kinds"
  test "$(grep -c 'False  -> go to END$' paper.txt)" = 1
  "$PROGRAM" compare survey.csv choices.csv --samples 200 | grep -q 'in 200 of 200 interviews'
done

echo "20,000 numbered groups with markup, each of which can be entered halfway"
awk 'BEGIN {
  print "type,name,label,required,relevant"
  for (i = 0; i < 20000; i++) {
    print "select_one yn,c" i ",Any?,yes,\nbegin_group,g" i ",<b>" i ".</b> Child,,"
    print "text,a" i ",**1.** Name,yes,${c" i "} = \047y\047\ntext,b" i ",2) Age,yes,\nend_group,,,,"
  }
}' > survey.csv
check
test "$(grep -c '^=== Child ([0-9]* on the tablet) (continued)$' paper.txt)" = 20000

echo "a label of 200,000 tags that never close"
awk 'BEGIN {
  printf "type,name,label\nnote,n,<b"
  for (i = 0; i < 200000; i++) printf " a=\047<b x=y \047 "
  print ""
}' > survey.csv
check

echo "a label of one word with 1,000,000 letters"
awk 'BEGIN {
  printf "type,name,label\nnote,n,"
  for (i = 0; i < 1000000; i++) printf "x"
  print ""
}' > survey.csv
check
test "$(grep -c xx paper.txt)" = 13514

# Writes a survey with this many repeats, questions in each and repeat_count. All need consent, and a
# sheet's questions depend on its first.
rosters() {
  awk -v repeats="$1" -v size="$2" -v count="$3" 'BEGIN {
    print "type,name,required,relevant,repeat_count\nselect_one yn,c,yes,,"
    for (r = 0; r < repeats; r++) {
      print "begin_repeat,r" r ",,${c} = \047y\047," count "\nselect_one yn,a" r ",yes,,"
      for (i = 1; i < size; i++) print "text,b" r "_" i ",yes,${a" r "} = \047y\047,"
      print "end_repeat,,,,"
    }
  }' > survey.csv
}

echo "a sheet of 20,000 questions"
rosters 1 20000 ""
check "END A. Start the next copy. After the last, carry on from 2."
expect_checkpoints 0

echo "1,000 sheets"
rosters 1000 3 ""
check "END ALL. Start the next copy. After the last, carry on from 1001."
expect_checkpoints 0

echo "500 copies of a sheet of 100 questions, made up and then read from 50,000 columns"
rosters 1 100 500
check "END A. Start the next copy. After the last, carry on from 2."
awk 'BEGIN {
  for (row = 0; row <= 20; row++) {
    printf "%s", row ? "y" : "c"
    for (copy = 1; copy <= 500; copy++) {
      printf ",%s", row ? "y" : "a0[" copy "]"
      for (i = 1; i < 100; i++) printf ",%s", row ? "x" : "b0_" i "[" copy "]"
    }
    print ""
  }
}' > interviews.csv
"$PROGRAM" compare survey.csv choices.csv --interviews interviews.csv --show > report.txt
grep -q 'in 20 of 20 interviews' report.txt
test "$(grep -m 1 paper: report.txt | tr -cd '[' | wc -c)" -eq 500
