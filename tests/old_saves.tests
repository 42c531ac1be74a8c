// Saves that were written before saves said which versions they hold.

import bytes { Bytes }
import codec
import json { Json }
import shadowsync { HubSave, PeerSave }
import ./board { Board, Change, differ }
import ./ends { Server, new_client }
import ./shop { InCents, Stock }
import ./transport { Medium }
import ./trips { board_with, trips }

// The hub has merged Ann's tea, and its answer with a bun was lost. She has since added one tally
// in each of five runs. wire.tests has a pair in JSON.
const board_at_hub = "hVsHkAnJYC6D+fEBgmwtFJ5EUGxhbmRDdGVhAUNidW4BoQuyC3MR3zAYN/VP2F0HZP+1qb7y1iL/hYcWfJU4noer5ugAgjM9h6thwk0pQ2J1bgEbT4UbHGAb3Ks6WwHgQ2FuboIHZEXkHnRxRDQCpxUAggdkReQeFtyf9vucAgCCB2RF5B4W3J/2+5wCAIOqCsCQNqcedHFENAKnFR50cUQ0AqcVAACCB2RF5B4W3J/2+5wCAOAAYGHBMz1hwk0pQ2J1biA="
const board_at_peer = "iJAJsgtNGRg3B2R3dtTJIv+CbC0UnkRQbGFubEN0ZWEBQ2phbQFEbWlsawFEb2F0cwFEcmljZQFEc2FsdAGFhxZ8lTieh6vm6ACCMz2Hq2HCTSlDdGVhARvcqzpbYBszpYhgAIPFCqiPqb7gggdkReQeFtyf9vucAgCCB2RF5B4W3J/2+5wCAIIHZEXkHnRxRDQCpxUAg6oKwJA2px73L3YrL7sBHnRxRDQCpxUFAIKQCWPsgmwtFJ5EUGxhbmxDdGVhAUNqYW0BRG1pbGsBRG9hdHMBRHJpY2UBRHNhbHQBpQIzPQdkYcJNKUNqYW0Bg6oKwJA2px50cUQ0AqcVHnRxRDQCpxUAYcJNKURtaWxrAYOqCsCQNqce3X7ZcDpwBh50cUQ0AqcVAWHCTSlEb2F0cwGDqgrAkDanHoTuqk+3UBIedHFENAKnFQJhwk0pRHJpY2UBg6oKwJA2px5PDRDd1f4XHnRxRDQCpxUDYcJNKURzYWx0AYOqCsCQNqce2ByaOh1rBx50cUQ0AqcVBIJsLRSeRFBsYW5g"

fn from_base64(text: Str) -> List<u8> { codec.from_base64(text) else panic("it isn't base64") }

test "old saves of types with no versions are restored with no resync" {
  hub_save = try bytes.try_decode<HubSave<Text, Board, Change>>(from_base64(board_at_hub))
  var server = Server.from_save(differ(), hub_save), ann = new_client("ann")
  ann.restore(try bytes.try_decode<PeerSave<Board, Change>>(from_base64(board_at_peer)))
  expect trips(4, edit ann, edit server).is_seamless()
  expect server.value == board_with(["tea", "bun", "jam", "milk", "oats", "rice", "salt"])
  expect ann.value == server.value
}

// Each has tea at 300 cents.
const cents_at_hub = `{"working":{"items":[{"name":"tea","price":300}]},"next_count":0,"shadows":[],"sessions":[],"resyncs_owed":{}}`
const cents_at_peer = `{"working":{"items":[{"name":"tea","price":300}]},"request":{"run":3427146297056708,"count":0},"run":{"first":3427146297056708,"restores":0,"own":3427146297056708},"is_joining":true,"shadow":{"items":[{"name":"tea","price":300}]},"link":{"version":0,"checksum":4029004326,"is_last_batch_own":false,"rejected":[]}}`
const cents_at_hub_in_bytes = "hVsHkAnJYC6D+fEAgfYJoQLfMG5OQ3RlYRksAWBgYA=="
const cents_at_peer_in_bytes = "iJAJsgtNGRg3B2R3dtTJIv+B9gmhAt8wbk5DdGVhGSwBhYcWfJU4noer5ugA4GAbJrol8ADgggdkReQexB2hrfgsDACDqgrAkDanHsQdoa34LAwexB2hrfgsDAAB4IH2CaEC3zBuTkN0ZWEZLAE="

type AtHub = HubSave<Text, Stock<InCents>, shop.Change<InCents>>
type AtPeer = PeerSave<Stock<InCents>, shop.Change<InCents>>

test "old saves of types that have versions are refused, and never upgraded twice" {
  expect json.try_decode<AtHub>(cents_at_hub) is none
  expect json.try_decode<AtPeer>(cents_at_peer) is none
  expect bytes.try_decode<AtHub>(from_base64(cents_at_hub_in_bytes)) is none
  expect bytes.try_decode<AtPeer>(from_base64(cents_at_peer_in_bytes)) is none
}

type OldSave = distinct AtHub
OldSave is Json, Bytes

test "an app that knows which versions an old save holds can read it as the docs say" {
  save = each(
    json.decode<OldSave>(cents_at_hub),
    try bytes.try_decode<OldSave>(from_base64(cents_at_hub_in_bytes)),
  ).value
  medium = each(Medium.all)
  expect medium.read<AtHub>(medium.write(save))?.working.items
    == [InCents { name: "tea", price: 300 }]
}

data Wrapped is Bytes { items: List<json.AsText<InCents>> }

data Unmarked is Bytes { save: PeerSave<Wrapped, Int> }
data Marked { save: PeerSave<Wrapped, Int> }
Marked is Bytes { is_saved = true }

test "a version is noticed in JSON that's inside bytes" (save: PeerSave<Wrapped, Int>) {
  expect bytes.try_decode<Marked>(bytes.encode(Unmarked { save })) is none
}
