// Shares a fixed region of pages among many growing partitions.

pub module

import ./page

pub type PageSize = page.PageSize
pub type Ref = page.Ref
pub type Record = page.Record
