// The keys with which probes and customers sign in.
import json { Json }
import server/store
import ./names { Name, Names }
import ./seconds { Second }

// Whom a key was issued to.
pub type Holder = probe(Probe) | customer(Customer)
pub Holder is Json { tag = :member("kind") }

pub data Probe { location: Name }
pub data Customer { name: Name, products: Names }

// Only a hash of the key's token is kept.
pub data IssuedKey { hash: Text, holder: Holder, issued: Second }

pub data KeyIndexes { hash: store.Index<Text> }

pub KeyIndexes is store.Indexes<Text, IssuedKey> {
  fn add_keys(edit self, _id: Text, key: IssuedKey) { @hash.add_unique(key.hash) }
}
