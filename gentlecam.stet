// A driver that makes gentle moves with a pan, tilt and zoom camera.

pub module

import ./line/link
import ./planning/geometry
import ./planning/model

pub type Slack = model.Slack

pub type Angle = geometry.Angle
pub type Area = geometry.Area
pub type Axis = geometry.Axis
pub type Curve = geometry.Curve
pub type Lens = geometry.Lens
pub type Line = link.Line
pub type Model = model.Model
pub type Reach = geometry.Reach
pub type Speed = model.Speed
pub type Speeds = model.Speeds
pub type StepSpeeds = model.StepSpeeds
pub type View = geometry.View
pub type Zoom = geometry.Zoom
