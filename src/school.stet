// A school where the teacher works.

pub type Name = Text where 1 <= it.size <= 200

pub data School { id: Text, name: Name }
