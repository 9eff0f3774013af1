#!/bin/sh
# Checks that a user's program doesn't build if it could leave two arrays with the same mirror, or
# get a ticket that the mirror's own array didn't issue.
set -eu
package=$PWD
program=$(mktemp -d)
trap 'rm -rf "$program"' EXIT
cd "$program"
stet new . tool empty > /dev/null
stet add "$package" local/dirtyarray > added.txt 2>&1 || { cat added.txt; exit 1; }
echo '  may use Random.below' >> package.stet

# Builds a program whose main ends with the lines on standard input.
build() {
  cat - > body.txt
  cat > src/main.stet <<END
import local/dirtyarray { Costs, DirtyArray, Ticket }

data Screen { row: DirtyArray<Int> }

fn needs_copy<T: Copy>(_value: T) {}
fn use_up<T: Owned>(take _value: T) {}

fn main() {
  var row = DirtyArray.new(List.filled(4, 0))
  costs = Costs { per_transfer: 4, per_item: 1, max_length: 16 }
  mirror = row.add_mirror(costs, is_up_to_date: true)
$(cat body.txt)
}
END
  stet build src/main.stet --dev -o main > built.txt 2>&1
}

failures=0
complain() { echo "$1"; cat built.txt; failures=$((failures + 1)); }

# Takes a name, a part of the error, and on standard input a diff that takes the mistake out. The
# program has to get that error before the diff, and has to build after it.
refuses() {
  cat - > diff.txt
  if sed '/^+/d; s/^-/ /' diff.txt | build; then
    complain "$1: this builds"
  elif ! grep ': error: ' built.txt | grep -qF "$2"; then
    complain "$1: the error doesn't say: $2"
  fi

  sed '/^-/d; s/^+/ /' diff.txt | build || complain "$1: this doesn't build without the mistake"
}

refuses 'undoing by a saved array' '`saved` borrows from `row`' <<'END'
- saved = row
  row.set(1, 7)
  row.acknowledge(row.plan(mirror).transfers[0].ticket)
- row = saved
  Console.print("{row.is_up_to_date(mirror)}")
END

refuses 'pricing by a copy' "a \`unique\` type, so it can't be copied" <<'END'
  row.set(1, 7)
- var trial = copy row
- priced = trial.plan(mirror)
- _ = row.plan(mirror)
+ priced = row.plan(mirror)
  row.acknowledge(priced.transfers[0].ticket)
  Console.print("{row.is_up_to_date(mirror)}")
END

refuses 'copying a record' "can't be copied" <<'END'
  screen = Screen { row }
- var other = copy screen
- other.row.set(1, 7)
  Console.print("{screen.row.is_up_to_date(mirror)}")
END

refuses 'filling a list' '`List.filled` needs a type that can be copied' <<'END'
- rows = List.filled(2, row)
+ rows: List<DirtyArray<Int>> = [row]
  Console.print("{rows[0].is_up_to_date(mirror)}")
END

# Whatever copies a value, here or in a library, needs its type to be Copy. So nothing that holds an
# array may be, and nothing may be used again once it has been given away.
for holder in 'take row' 'Screen { row }' '(1, row)' '[row]' 'Box.of(row)' \
  'List.filled_by(1, _ => DirtyArray<Int>.new([1]))' \
  'if row.is_up_to_date(mirror) { take row } else { none }'
do
  refuses "copying $holder" '`needs_copy` needs a type that can be copied' <<END
  holder = $holder
- needs_copy(holder)
  use_up(holder)
END

  refuses "using $holder twice" '`holder` was moved' <<END
  holder = $holder
- use_up(holder)
  use_up(holder)
END
done

# A Frozen is Copy whatever it holds, since its owners share one value until one of them edits it.
refuses 'editing a shared array' 'needs a type that can be copied' <<'END'
  first = Frozen.of(row)
  var second = copy first
- second.edit_value(shared => shared.set(1, 7))
  Console.print("{first.is_up_to_date(mirror)} {second.is_up_to_date(mirror)}")
END

refuses 'building an array from the parts of another' 'private-field' <<'END'
- use_up(DirtyArray { ..row })
  use_up(row)
END

refuses 'making up a ticket' 'Only its own module can build a `Ticket`' <<'END'
  row.set(1, 7)
- _ = row.plan(mirror)
- row.acknowledge(Ticket { mirror, number: 1 })
+ row.acknowledge(row.plan(mirror).transfers[0].ticket)
END

refuses "turning one mirror's ticket into another's" 'private-field' <<'END'
  other = row.add_mirror(costs)
  var ticket = row.plan(other).transfers[0].ticket
- ticket.mirror = mirror
  row.acknowledge(ticket)
END

build <<'END' || complain "only the array itself can't be copied"
  row.set(1, 7)
  plan = row.plan(mirror)
  needs_copy((row.items, mirror, costs, plan, plan.transfers[0], plan.transfers[0].ticket))
END

[ "$failures" -eq 0 ]
