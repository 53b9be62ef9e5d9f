# Higher Than the Record

`highwater` uses only the ranks of past yearly high waters to give the exact odds of future
exceedances, and says when the record is too short.
