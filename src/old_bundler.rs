//! The old bundler, which answers the port in old_bundler.stet. It knows nothing about visits.

use std::cmp::Reverse;
use std::collections::{BTreeSet, BinaryHeap, HashMap};

// stet writes this module, which has the types of old_bundler.stet.
mod stet;
use stet::Group;

/// Labels each module with the first module that exactly the same screens need.
pub fn group(module_count: usize, needs: &[Vec<usize>]) -> Vec<usize> {
    let mut users = vec![Vec::new(); module_count];
    for (screen, modules) in needs.iter().enumerate() {
        for &module in modules {
            if users[module].last() != Some(&screen) {
                users[module].push(screen);
            }
        }
    }

    let mut first_with_users = HashMap::new();
    users
        .into_iter()
        .enumerate()
        .map(|(module, screens)| *first_with_users.entry(screens).or_insert(module))
        .collect()
}

/// Labels each group with the first group that it was merged with.
pub fn merge_smallest(
    groups: &[Group],
    downloads: &[Vec<usize>],
    request_limit: i64,
) -> Vec<usize> {
    let mut merged = Merged::new(groups);
    for screen in downloads {
        let bundles: BTreeSet<usize> = screen.iter().map(|&group| merged.leader(group)).collect();
        let (mut public, mut private) = (SmallestFirst::new(), SmallestFirst::new());
        for &bundle in &bundles {
            let side = if groups[bundle].is_public { &mut public } else { &mut private };
            side.push(Reverse((merged.bytes[bundle], bundle)));
        }

        for _ in request_limit..bundles.len() as i64 {
            let sides = [&mut public, &mut private].into_iter();
            let Some((_, side)) = sides
                .filter_map(|side| Some((smallest_pair_bytes(side)?, side)))
                .min_by_key(|(bytes, _)| *bytes)
            else {
                break;
            };

            let [a, b] = [(); 2].map(|()| side.pop().expect("the side has a pair").0.1);
            let bundle = merged.join(a, b);
            side.push(Reverse((merged.bytes[bundle], bundle)));
        }
    }

    (0..groups.len()).map(|group| merged.leader(group)).collect()
}

/// Bundles, as their sizes and their leaders.
type SmallestFirst = BinaryHeap<Reverse<(i64, usize)>>;

fn smallest_pair_bytes(side: &mut SmallestFirst) -> Option<i64> {
    let smallest = side.pop()?;
    let bytes = side.peek().map(|second| smallest.0.0 + second.0.0);
    side.push(smallest);
    bytes
}

/// A union-find of groups. A bundle's leader is its first group, and holds the bundle's size.
struct Merged {
    parents: Vec<usize>,
    bytes: Vec<i64>,
}

impl Merged {
    fn new(groups: &[Group]) -> Self {
        Merged {
            parents: (0..groups.len()).collect(),
            bytes: groups.iter().map(|group| group.bytes).collect(),
        }
    }

    fn leader(&mut self, mut group: usize) -> usize {
        while self.parents[group] != group {
            self.parents[group] = self.parents[self.parents[group]];
            group = self.parents[group];
        }
        group
    }

    /// Joins the bundles of two different leaders, and returns the leader of the result.
    fn join(&mut self, a: usize, b: usize) -> usize {
        let (leader, follower) = (a.min(b), a.max(b));
        self.parents[follower] = leader;
        self.bytes[leader] += self.bytes[follower];
        leader
    }
}
