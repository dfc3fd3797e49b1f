// Splits stock items into value classes, as in an ABC analysis, without sorting them.

pub module

import ./inner/item
import ./inner/share

pub type Percent = share.Percent

pub type Item = item.Item
pub type Share = share.Share
