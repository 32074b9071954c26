// A map of the headings that a wheelchair can take at every spot on a floor.

pub module

import ./chair
import ./floor
import ./headings

pub type Chair = chair.Chair
pub type Corner = chair.Corner
pub type BadOutline = chair.BadOutline

pub type Floor = floor.Floor
pub type Ground = floor.Ground
pub type CellCount = floor.CellCount
pub type CellSize = floor.CellSize
pub type BadDrawing = floor.BadDrawing

pub type Heading = headings.Heading
pub type Headings = headings.Headings
pub type Arc = headings.Arc
pub type Limits = headings.Limits
pub type Room = headings.Room

pub const full_turn = headings.full_turn
pub const half_turn = headings.half_turn
pub const heading_step = headings.heading_step
