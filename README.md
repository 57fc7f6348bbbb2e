# Word Problem Variants

A full-screen editor for word problems whose numbers vary from student to student.
