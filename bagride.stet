// Measures a bag from scanned points, and decides whether it can ride the belt, needs a tub or
// must go by hand.

pub module

import ./core/boxes
import ./core/poses
import ./core/scans

pub type HeadingIndex = boxes.HeadingIndex

pub type Bounds = boxes.Bounds
pub type Dimensions = boxes.Dimensions
pub type Heading = boxes.Heading
pub type Span = boxes.Span
pub type Spot = boxes.Spot
pub type BadPose = poses.BadPose
pub type Belt = scans.Belt
pub type Point = poses.Point
pub type Pose = poses.Pose
pub type Scan = scans.Scan
