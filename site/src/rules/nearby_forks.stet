// Which fork a sign serves, and which others a walker could take it to be for.
import ./legibility { could_be_for, is_fork_within }
import ./network { Network, NodeId }
import ./sign { Sign }

// A sign serves the nearest fork, if that's within this many meters.
pub const max_setback = 12.0

fn forks_within(network: Network, sign: Sign, meters: F64) -> List<NodeId> {
  claim every node: NodeId {
    result.has(node) == is_fork_within(network, sign, node, meters)
  }

  post = sign.at.spot()
  near = network.nodes.keys().filter(node => network.spot(node).distance_to(post) <= meters)
  near.filter(node => network.is_fork(node))
}

pub fn fork_served(network: Network, sign: Sign) -> NodeId? {
  claim if result is some(fork) { is_fork_within(network, sign, fork, 12.0) }
  claim every other: NodeId {
    if is_fork_within(network, sign, other, 12.0) {
      result is some(fork)
        and network.spot(fork).distance_to(sign.at.spot())
          <= network.spot(other).distance_to(sign.at.spot())
    }
  }

  post = sign.at.spot()
  forks_within(network, sign, max_setback).min_by(node => network.spot(node).distance_to(post))
}

// The forks that a walker could take a sign to be for, which include the one that it serves.
pub fn forks_in_reach(network: Network, sign: Sign) -> List<NodeId> {
  claim every node: NodeId {
    if could_be_for(network, sign, node) { result.has(node) }
  }

  forks_within(network, sign, max(max_setback, sign.reach()))
}
