#!/bin/sh
# Makes each kind of input a link of each shape. This runs the built program, since a scenario
# doesn't count the runtime's own messages as standard error.
set -e

printf 'page-size 8\npages-per-block 1\nblocks 1\nbank\nchip U1\n' > board
echo 'U1 none' > bad
mkdir -p release/sub
echo 'boot boot.bin at 0' > release/sections.txt
echo boot > release/boot.bin
"$PROGRAM" split board release bad --out images > /dev/null
mkdir images/sub
ln -s release current
ln -s . here
top=$(pwd -P)

# Modes don't hold root back, unless it gives up the power to ignore them.
obeying_modes='setpriv --bounding-set=-dac_override,-dac_read_search'
$obeying_modes true 2> /dev/null || obeying_modes=
mode=755

# Checks what verify says when given this firmware, with $file a link to this target.
check() {
  expected=$1 firmware=${3:-release}
  ln -sfn "$2" $folder/$file
  code=0
  chmod $mode $folder
  $obeying_modes "$PROGRAM" verify board "$firmware" bad images > printed 2>&1 || code=$?
  chmod 755 $folder
  shown=$folder
  [ $folder = images ] || shown=$firmware
  case $expected in
    works) right='0 U1: ok' ;;
    refused) right="2 chipsplit: $shown/$file: it's a link that leads out of its folder" ;;
    denied)
      right="2 chipsplit: $shown/$file: access is denied"
      sed -i '1{/^A link that points outside its folder was denied/d}' printed
      ;;
    *) right="2 chipsplit: $shown/$file: $expected" ;;
  esac

  if [ "$code $(cat printed)" != "$right" ]; then
    echo "$folder/$file -> $2: expected '$right', but got '$code $(cat printed)'"
    exit 1
  fi
}

for input in release/boot.bin release/sections.txt images/U1.bin; do
  folder=${input%/*} file=${input#*/}
  cp $input outside
  mv $input $folder/real
  ln -sfn ../real $folder/sub/in
  ln -sfn ../../outside $folder/sub/out
  ln -sfn .. $folder/up

  for target in real ./real sub/../real sub/in "$top/$folder/real" "$top//$folder/sub/../real"; do
    check works "$target"
    check works "$target" current
  done

  for target in ../outside ../nothing ../bad .. sub/out up/outside "$top/outside" /dev/null; do
    check refused "$target"
    check refused "$target" current
  done

  check refused "$top/other/$folder/real"

  for target in ../$folder/real up/$folder/real "$top/here/$folder/real"; do
    check refused "$target"
    check refused "$target" current
  done

  mode=111  # This is to a folder's owner what mode 711 is to other users.
  for target in real sub/in "$top/$folder/real"; do check works "$target"; done
  for target in ../outside ../$folder/real "$top/outside"; do check refused "$target"; done
  mode=755

  if [ $folder = release ]; then
    check works "$top/current/real" current
    check refused "$top/other/current/$file" current
    check works "$top/current/real" "$top/current"

    # The program can't tell this link from one to $top/current/real, so the runtime refuses it.
    mkdir -p other/current
    cp outside other/current/real
    check denied "$top/other/current/real" current
  fi

  check 'no such file or folder' nothing
  check 'the path or the operation is invalid' $file
  mv $folder/real $input
done

# verify waits at the pipe for its plan, while a file that it has read becomes such a link.
mkfifo plan
{ ln -sf ../outside release/boot.bin; cat images/plan.txt; } > plan &
"$PROGRAM" verify board release bad images --plan plan 2> printed && exit 1
[ "$(cat printed)" = 'chipsplit: release/boot.bin: it has changed since it was read' ]

# sections.txt may be a link to a pipe, by the same rule.
folder=release file=sections.txt
mkfifo release/pipe
echo boot > release/real
for target in ../plan ../release/pipe; do check refused $target; done
for target in pipe "$top/current/pipe"; do
  timeout 60 sh -c "echo 'boot real at 0' > release/pipe" &
  check works "$target" current
done
rm release/sections.txt

echo 'boot up/outside at 0' > release/sections.txt
"$PROGRAM" plan board release bad 2> printed && exit 1
message='release/up/outside: release/up is a link that leads out of its folder'
[ "$(cat printed)" = "chipsplit: $message" ]
