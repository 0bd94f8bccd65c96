// Joins many separate sets of terminals through one graph, without overfilling any node.

pub module

import ./crowding
import ./graphs
import ./nets
import ./trees

pub type Graph = graphs.Graph
pub type Node = graphs.Node
pub type Edge = graphs.Edge
pub type BadGraph = graphs.BadGraph
pub type UnknownEnd = graphs.UnknownEnd

pub type Tree = trees.Tree
pub type Link = trees.Link

pub type Net = nets.Net
pub type BadNet = nets.BadNet
pub type Fault = nets.Fault

pub type HotSpot = crowding.HotSpot
