// The laws that follow from the package's claims, with a part for each subject. They're only here
// to be proved, and the package's users can't import them. A lemma that one of the package's
// functions calls has to be in that function's module instead, as `zoom_to`'s are.

part proved/areas, proved/labels, proved/titles, proved/views

import ./circles { Chart, Circle, Id, Label, LabelSize, Node, Overview, View, is_to_scale }
