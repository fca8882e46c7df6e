// Tries generated books against generated lists of their merchants and networks.
import ./books { Book, Name }
import ./plans { plan }
import ./worlds { Network, Shop, World }

// Returns the message that the book is refused with, if it is.
fn refusal_of(book: Book) -> Text? {
  _ = plan(book) catch e { return "{e}" }
  none
}

fn expect_names_to_be_checked(world: World, shops: List<Shop>?, networks: List<Network>?) {
  entries = world.receipts + world.refunds
  used_shops = entries.map(e => e.shop) + world.contracts.map(terms => terms.shop)
  used_networks = entries.map(e => e.network)
    + world.contracts.flat_map(terms => terms.networks.map(network => network))
  complaints = used_shops
      .filter(shop => shops is some(listed) and not listed.has(shop))
      .map(shop => "\"{shop.name}\" isn't one of the book's merchants")
    + used_networks
      .filter(network => networks is some(listed) and not listed.has(network))
      .map(network => "\"{network.label}\" isn't one of the book's networks")

  book = Book {
    ..world.book(),
    merchants: shops.map(listed => listed.map(shop => Name(shop.name))),
    networks: networks.map(listed => listed.map(network => Name(network.label))),
  }

  if refusal_of(book) is some(message) {
    expect complaints.has(message)
  } else {
    expect complaints == []
    expect plan(book) == plan(world.book())
  }
}

test "a book is refused for a name outside its lists, which change nothing else" (
  world: World,
  shops: List<Shop>?,
  networks: List<Network>?,
) {
  expect_names_to_be_checked(world, shops, networks)

  // Each kind of entry on its own, so that a stray name in another kind can't hide it.
  expect_names_to_be_checked(World { ..world, refunds: [], contracts: [] }, shops, networks)
  expect_names_to_be_checked(World { ..world, receipts: [], contracts: [] }, shops, networks)
  expect_names_to_be_checked(World { ..world, receipts: [], refunds: [] }, shops, networks)
}
