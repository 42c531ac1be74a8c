#!/bin/sh
# An app that keeps its Peer or its Hub in its undo history mustn't compile.
set -e
mkdir -p tmp/undo
app=tmp/undo/main.stet

# Writes an app that saves one part of its state before a tea is synced, and then puts it back.
write_app() {
  cat > $app <<END
import ../../shadowsync { Differ, Hub, Peer }

type Phone { peer: Peer<Int, Int>, teas: Int = 0 }
type Server { hub: Hub<Text, Int, Int>, teas: Int = 0 }

fn diff(before: Int, after: Int) -> List<Int> { if after == before { [] } else { [after - before] } }

fn patch(edit teas: Int, more: Int) -> Bool {
  teas += more
  true
}

fn answer(edit ann: Phone, edit server: Server) {
  message = server.hub.send("ann", server.teas) else return
  if ann.peer.receive(edit ann.teas, message) is :resynced(resync) {
    _ = Differ.new(diff, patch).apply(edit ann.teas, resync.unsent)
  }
}

fn main() {
  differ = Differ.new(diff, patch)
  var ann = Phone { peer: Peer.new(differ, 0) }, server = Server { hub: Hub.new(differ) }
  _ = server.hub.receive("ann", edit server.teas, ann.peer.send(ann.teas))
  answer(edit ann, edit server)

  ann.teas += 1
  saved = copy $1
  _ = server.hub.receive("ann", edit server.teas, ann.peer.send(ann.teas))
  $1 = saved

  for _ in 0..4 {
    answer(edit ann, edit server)
    _ = server.hub.receive("ann", edit server.teas, ann.peer.send(ann.teas))
  }

  Console.print("{server.teas} tea")
}
END
}

write_app ann.teas
test "$(stet run $app)" = "1 tea"

status=0
for part in ann ann.peer server.hub; do
  write_app $part
  if ! stet check $app 2>&1 | grep -q "can't be copied"; then
    echo "Copying $part isn't refused, and one tea becomes: $(stet run $app)"
    status=1
  fi
done
exit $status
