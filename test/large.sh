#!/bin/sh
# Runs the built program on charts far larger than anyone types: 2,000 pages, one very wide team,
# one very long chain, thousands of managers who share a title, thousands of notes, and new labels.
set -eu

# Departments on a page each, all with 50 clerks. With 1, the last department is under the first.
departments() {
  awk -v moved="$1" 'BEGIN {
    for (i = 0; i < 50; i++) { bar = bar (i < 49 ? "+------" : "+"); clerks = clerks "Clerk  " }
    for (d = 1; d <= 1000; d++) {
      printf "%s\n|\nHead %d\n\f", (moved && d == 1000 ? "Head 1" : "Top"), d
      printf "Head %d\n|\n%s\n%s\n\f", d, bar, clerks
    }
  }'
}

departments 0 > current
departments 1 > proposed
"$PROGRAM" current proposed > out 2> err
grep -qx '51001 positions, 1001 with reports, 0 assistants, management depth 2' out
grep -qx '1 move, 0 positions added, 0 removed' out
grep -qx '  Head 1000, with a team of 50 intact' out

awk 'BEGIN {
  printf "Top\n|\n"
  for (i = 0; i < 20000; i++) printf "+-------"
  printf "\n"
  for (i = 0; i < 20000; i++) printf "N%-7d", i
}' > wide
"$PROGRAM" wide > out
grep -qx '20001 positions, 1 with reports, 0 assistants, management depth 1' out

awk 'BEGIN { printf "Top\n"; for (i = 0; i < 50000; i++) printf "|\nN%d\n", i }' > deep
sed 's/^Top$/New/' deep > renamed
"$PROGRAM" deep renamed > out
grep -q '^ *N49999  *staff  *50000 .* N49998$' out
grep -qx '  N0, with a team of 49999 intact' out

printf 'Top\n' > alone
"$PROGRAM" alone deep --changes-only > out
grep -qx ' *N49999, under N49998' out

# 2,000 departments, each with a Supervisor of five clerks and one of two named people. The named
# teams of the first $1 departments each move to the department before.
supervisors() {
  awk -v moves="$1" 'BEGIN {
    for (d = 0; d < 2000; d++) {
      team = d < moves ? (d + 1) % moves : d
      printf "Top\n|\nHead %d\n|\n+----------------------------------+\n", d
      printf "Supervisor                         Supervisor\n|                                  |\n"
      printf "+------+------+------+------+      +---------+\n"
      printf "Clerk  Clerk  Clerk  Clerk  Clerk  A%-9dB%d\n\f", team, team
    }
  }'
}

supervisors 0 > current
supervisors 1000 > proposed
"$PROGRAM" current proposed --changes-only > out 2> err
grep -qx '1000 moves, 0 positions added, 0 removed' out
test "$(grep -cx '  Supervisor (at [0-9]*:36 in the current chart), with a team of 2 intact' out)" = 1000

# Every other page of 20,000 is lost, and each of the rest has a dotted line that reaches no name.
awk 'BEGIN {
  for (p = 1; p < 20000; p += 2) printf "Page %d of 20000\nN%d\n|\nN%d      .....\n", p, p, p + 2
}' > gaps
"$PROGRAM" gaps > out 2> err
test "$(grep -c 'pages 2, 4, .*, 20000 are missing' err)" = 1
test "$(grep -c 'left out a dotted line' err)" = 10000

# The first chart again, with the holder $1 in every seat but the vacant ones, and a title for each
# of a department's clerks. With 1 for $2, the last department is under the first.
holders() {
  awk -v name="$1" -v moved="$2" 'BEGIN {
    for (i = 0; i < 50; i++) { bar = bar (i < 49 ? "+-------" : "+"); jobs = jobs sprintf("J%-7d", i) }
    for (d = 1; d <= 1000; d++) {
      printf "%s\n%s\n|\n", name, (moved && d == 1000 ? "Head 1" : "Top")
      printf "%s\nHead %d\n\f%s\nHead %d\n|\n%s\nVacant  ", name, d, name, d, bar
      for (i = 1; i < 50; i++) printf "%s%-7d", name, 50 * d + i
      printf "\n%s\n\f", jobs
    }
  }'
}

holders A 0 > current
holders B 1 > proposed
"$PROGRAM" current proposed --changes-only --names first > out 2> err
grep -qx '1 move, 0 positions added, 0 removed, 50001 relabeled' out
grep -qx '  A / Head 1000, with a team of 50 intact' out

# A long chain, in which new holders of one title alternate with lookalikes.
awk 'BEGIN { printf "Top\n"; for (i = 0; i < 25000; i++) printf "|\nA%d, Lead\n|\nDeputy\n", i }' > current
sed 's/^A/B/' current > proposed
"$PROGRAM" current proposed --changes-only --names first > out 2> err
grep -qx '0 moves, 0 positions added, 0 removed, 25000 relabeled' out

# 10,000 Supervisors with similar teams, whose managers are all new holders.
awk 'BEGIN {
  for (v = 0; v < 100; v++) printf "Top\n|\nDivision %d\n\f", v
  for (d = 0; d < 10000; d++) {
    printf "Division %d\n|\nA%d, Head %d\n|\nSupervisor\n|\n", d % 100, d, d
    printf "+------+\nClerk  AA%d, Rep\n\f", d
  }
}' > current
sed 's/A/B/g' current > proposed
"$PROGRAM" current proposed --changes-only --names first > out 2> err
grep -qx '0 moves, 0 positions added, 0 removed, 20000 relabeled' out

# A line of --same for everyone in the wide team.
sed 's/N/M/g' wide > proposed
awk 'BEGIN { for (i = 0; i < 20000; i++) printf "N%d => M%d\n", i, i }' > same
"$PROGRAM" wide proposed --changes-only --same same > out
grep -qx '0 moves, 0 positions added, 0 removed, 20000 relabeled' out

# Without its vacancies: a chain in which every other seat is empty, and one that empties entirely.
awk 'BEGIN { printf "Top\n"; for (i = 0; i < 25000; i++) printf "|\nVacant\n|\nN%d\n", i }' > current
sed -e 's/^N/Open, N/' -e 's/^Top/TBD/' current > proposed
"$PROGRAM" current proposed --filled-only > out 2> err
grep -qx '25001 positions, 25000 with reports, 0 assistants, management depth 50000' out
grep -qx '0 moves, 0 positions added, 50001 removed' out
grep -qx 'Head count goes from 25001 to 0, management depth goes from 50000 to 0' out
test "$(grep -c 'note: kept "Vacant"' err)" = 25000
test "$(grep -c 'which is a vacancy$' err)" = 50001

# 4,000 pages with a running header. Each of 2,000 named Leads points to a team that's headed by the
# title alone, and has a plain Lead beside it.
awk 'BEGIN {
  for (d = 1; d <= 2000; d++) {
    printf "Acme    Page %d of 4001\n\nTop\n|\nHead %d\n+-----+\n", 2 * d - 1, d
    printf "Lead  N%d (see next page) - Lead\n\n", d
    printf "Acme    Page %d of 4001\n\nLead\n|\nA%d\n\n", 2 * d, d
  }
}' > titled
"$PROGRAM" titled > out 2> err
grep -qx '8001 positions, 4001 with reports, 0 assistants, management depth 3' out
grep -q '^ *A2000  *staff .* 4000  N2000 - Lead$' out
grep -q 'page 4001 is missing' err
