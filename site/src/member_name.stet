// A member's name, for wherever it shares a line with other words. It's laid out by itself and from
// the left, as above their posts, so neither its first letter nor its neighbors can reorder it.
pub view MemberName(name: Str) { <bdi dir="ltr">{name}</bdi> }
