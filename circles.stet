// Packs a weighted hierarchy as nested circles, for a bubble chart.

pub module

import ./tree as trees

pub type Tree = trees.Tree
pub type TreeError = trees.TreeError
pub type Node = trees.Node
pub type Kind = trees.Kind
pub type Id = trees.Id

// The id of the group that every tree starts with.
pub const root: Id = trees.root
