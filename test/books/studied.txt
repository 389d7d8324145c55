Silent spring |c by Rachel Carson |c drawings by Lois Darling |p Boston |b Houghton Mifflin |d 1962
Charlotte's web |c by E.B. White |c pictures by Garth Williams |p New York |b Harper & Row |d 1952 |x 184 p. : ill. ; 21 cm.
The hobbit, or, There and back again |c J.R.R. Tolkien |e 4th ed. |p London |b Allen & Unwin |d 1978
Guns, germs, and steel |s the fates of human societies |c Jared Diamond |p New York |b W.W. Norton |d c1997 |x 480 p. : ill., maps ; 25 cm. |n Includes bibliographical references and index
The C programming language |c Brian W. Kernighan, Dennis M. Ritchie |e 2nd ed. |p Englewood Cliffs, N.J. |b Prentice Hall |d c1988 |r (Prentice Hall software series)
Catch-22 |s a novel |c Joseph Heller |p New York |b Simon and Schuster |d 1961
Things fall apart |c Chinua Achebe |p London |b Heinemann |d 1962 |r (African writers series ; 1)
One hundred years of solitude |c Gabriel García Márquez |c translated from the Spanish by Gregory Rabassa |e 1st ed. |p New York |b Harper & Row |d [1970]
Gödel, Escher, Bach |s an eternal golden braid |c Douglas R. Hofstadter |p New York |b Basic Books |d c1979 |i ISBN 0-465-02685-0
L'étranger |s roman |c Albert Camus |p Paris |b Gallimard |d 1942
Der Zauberberg |s Roman |c Thomas Mann |p Berlin |b S. Fischer |d 1924 |x 2 v.
West side story |s a musical |c book by Arthur Laurents |c music by Leonard Bernstein |c lyrics by Stephen Sondheim |p New York |b Random House |d [1958]
Let us now praise famous men |c James Agee |c Walker Evans |p Boston |b Houghton Mifflin |d 1941
The Oxford companion to music |c Percy A. Scholes |e 10th ed. |f edited by John Owen Ward |p London |p New York |b Oxford University Press |d 1970
Walden |c Henry D. Thoreau |c with an introduction by Basil Willey |c wood engravings by Ethelbert White |p Harmondsworth |b Penguin |d 1938
A Sand County almanac, and sketches here and there |c Aldo Leopold |c illus. by Charles W. Schwartz |p New York |b Oxford University Press |d 1949
The autobiography of Malcolm X |c as told to Alex Haley |p New York |b Grove Press |d 1965
Beowulf |s a new verse translation |c Seamus Heaney |e 1st bilingual ed. |p New York |b Farrar, Straus and Giroux |d 2000
Go, dog. Go! |c by P.D. Eastman |p New York |b Beginner Books |d 1961 |x 64 p. : col. ill. ; 24 cm.
Annual report, 1974/75 |c Department of Agriculture |p Ottawa |b Information Canada |d 1975
Mrs. Dalloway |c Virginia Woolf |p London |b Hogarth Press |d 1925
Bury my heart at Wounded Knee |s an Indian history of the American West |c by Dee Brown |p New York |b Holt, Rinehart & Winston |d 1971, c1970
The joy of cooking |c Irma S. Rombauer and Marion Rombauer Becker |c decorations by Ginnie Hofmann |p Indianapolis |b Bobbs-Merrill |d 1975
Teaching to transgress |s education as the practice of freedom |c bell hooks |p New York |b Routledge |d 1994
95 poems |c e.e. cummings |p New York |b Harcourt, Brace |d [1958]
The structure of scientific revolutions |c Thomas S. Kuhn |e 2nd ed., enl. |p Chicago |b University of Chicago Press |d 1970
Don Quijote de la Mancha |c Miguel de Cervantes |c edición de Francisco Rico |p Barcelona |b Crítica |d 1998
The Domesday book |s England's heritage, then and now |c general editor, Thomas Hinde |p London |b Hutchinson |d 1985
2001 |s a space odyssey |c by Arthur C. Clarke |p [New York] |b New American Library |d [1968]
Input/output economics |c Wassily Leontief |p New York |b Oxford University Press |d 1966
A history of the parish of Selby |c [by W. Morrell] |p [Selby] |b [s.n.] |d [1867?]
The Americans |c photographs by Robert Frank |c introd. by Jack Kerouac |p Millerton, N.Y. |b Aperture |d 1978
Middlemarch |s a study of provincial life |c George Eliot |p Edinburgh |p London |b W. Blackwood |d 1871-1872 |x 4 v. ; 19 cm.
Anne of Green Gables |c L.M. Montgomery |p Boston |b L.C. Page |d 1908 |n Library's copy lacks frontispiece
The mythical man-month |s essays on software engineering |c Frederick P. Brooks, Jr. |e Anniversary ed. |p Reading, Mass. |b Addison-Wesley |d c1995
Il nome della rosa |c Umberto Eco |p Milano |b Bompiani |d 1980
Le petit prince |q The little prince |c Antoine de Saint-Exupéry |p Paris |b Gallimard |d 1946
U.S.A. |c John Dos Passos |p New York |b Modern Library |d 1937
The Times atlas of the world |e Comprehensive ed. |p London |b Times Books |d 1967
Birds of America |c John James Audubon |c foreword and descriptive captions by William Vogt |p New York |b Macmillan |d 1937
