The wind in the willows |c Kenneth Grahame |c illustrated by Ernest H. Shepard |p London |b Methuen |d 1931
Where the sidewalk ends |s the poems & drawings of Shel Silverstein |p New York |b Harper and Row |d [1974] |x 166 p. : ill. ; 23 cm.
The selfish gene |c Richard Dawkins |e New ed. |p Oxford |p New York |b Oxford University Press |d 1989
Invisible man |c Ralph Ellison |p New York |b Random House |d 1952
The making of the English working class |c E.P. Thompson |p London |b V. Gollancz |d 1963 |x 848 p. ; 23 cm.
Crime and punishment |c Fyodor Dostoevsky |c a new translation by Richard Pevear and Larissa Volokhonsky |p New York |b Knopf |d 1992
Zen and the art of motorcycle maintenance |s an inquiry into values |c by Robert M. Pirsig |p New York |b Morrow |d 1974
Goodnight moon |c story by Margaret Wise Brown |c art by Clement Hurd |p [New York] |b Harper |d c1947
The art of computer programming |c Donald E. Knuth |e 3rd ed. |p Reading, Mass. |b Addison-Wesley |d 1997 |n Includes index |i ISBN 0-201-89683-4
Madame Bovary |s moeurs de province |c Gustave Flaubert |c préface de Maurice Nadeau |p Paris |b Gallimard |d 1972 |r (Collection Folio ; 51)
Die Blechtrommel |c Günter Grass |e 5. Aufl. |p Darmstadt |b Luchterhand |d 1960
Pedro Páramo |c Juan Rulfo |p México |b Fondo de Cultura Económica |d 1955
Are you there, God? It's me, Margaret |c Judy Blume |p Englewood Cliffs, N.J. |b Bradbury Press |d 1970
Fahrenheit 451 |c Ray Bradbury |p New York |b Ballantine Books |d 1953
S/Z |c Roland Barthes |c translated by Richard Miller |c preface by Richard Howard |p New York |b Hill and Wang |d 1974
Borderlands |q La frontera |c Gloria Anzaldúa |p San Francisco |b Spinsters/Aunt Lute |d c1987
Power/knowledge |s selected interviews and other writings, 1972-1977 |c Michel Foucault |c edited by Colin Gordon |p New York |b Pantheon Books |d c1980
The guns of August |c Barbara W. Tuchman |p New York |b Macmillan |d 1962 |x 511 p. : ill., maps ; 24 cm. |n Bibliography: p. 441-456
Mr. Popper's penguins |c by Richard and Florence Atwater |c illustrated by Robert Lawson |p Boston |b Little, Brown |d 1938
Gray's anatomy |e 35th ed. |f edited by Roger Warwick and Peter L. Williams |p Edinburgh |b Longman |d 1973
A field guide to the birds |s giving field marks of all species found east of the Rockies |c text and illustrations by Roger Tory Peterson |e 2nd rev. and enl. ed. |p Boston |b Houghton Mifflin |d 1947
The Iliad |c Homer |c translated by Robert Fagles |c notes by Bernard Knox |p New York |b Viking |d 1990
Cry, the beloved country |s a story of comfort in desolation |c Alan Paton |p London |b J. Cape |d 1948
1066 and all that |s a memorable history of England |c by W.C. Sellar and R.J. Yeatman |p London |b Methuen |d 1930
The double helix |s a personal account of the discovery of the structure of DNA |c James D. Watson |p New York |b Atheneum |d 1968
Report of the Royal Commission on the Press, 1947-1949 |p London |b H.M.S.O. |d 1949 |r (Cmd. ; 7700)
Oklahoma! |c music by Richard Rodgers |c book and lyrics by Oscar Hammerstein II |p New York |b Williamson Music |d c1943
Black Elk speaks |s being the life story of a holy man of the Oglala Sioux |c as told through John G. Neihardt |p Lincoln |b University of Nebraska Press |d 1961
The tale of Genji |c Murasaki Shikibu |c translated with an introduction by Edward G. Seidensticker |p New York |b Knopf |d 1976 |x 2 v.
Ways of seeing |c John Berger ... [et al.] |p London |b British Broadcasting Corporation |p Harmondsworth |b Penguin |d 1972
[Recipes of the Ladies' Aid Society] |p [Duluth, Minn.] |b [The Society] |d [191-?] |x [48] p.
Small is beautiful |s economics as if people mattered |c E.F. Schumacher |p New York |b Harper & Row |d 1973
Tess of the d'Urbervilles |s a pure woman |c Thomas Hardy |e New Wessex ed. |p London |b Macmillan |d 1974
Kon-Tiki |s across the Pacific by raft |c Thor Heyerdahl |c tr. by F.H. Lyon |p Chicago |b Rand McNally |d 1950
I, Claudius |c Robert Graves |p London |b A. Barker |d 1934 |n Sequel: Claudius the god
Se questo è un uomo |c Primo Levi |p Torino |b Einaudi |d 1958 |r (Saggi ; 232)
The best of Robert Service |c selected by the editors of Reader's Digest |p Toronto |b McGraw-Hill Ryerson |d 1953
Maus |s a survivor's tale |c Art Spiegelman |e 1st ed. |p New York |b Pantheon Books |d c1986
The last whole earth catalog |s access to tools |p Menlo Park, Calif. |b Portola Institute |d 1971
The Norton anthology of English literature |c M.H. Abrams, general editor |e 6th ed. |p New York |b Norton |d c1993 |x 2 v. ; 22 cm.
A room of one's own |t Three guineas |c Virginia Woolf |p Oxford |b Oxford University Press |d 1992 |r (World's classics)
Surely you're joking, Mr. Feynman! |s adventures of a curious character |c Richard P. Feynman |c as told to Ralph Leighton |p New York |b W.W. Norton |d c1985
The snowy day |c Ezra Jack Keats |p New York |b Viking Press |d 1962 |n Caldecott Medal, 1963
Min kamp |s roman |c Karl Ove Knausgård |p Oslo |b Oktober |d 2009
Orientalism |c Edward W. Said |e 1st Vintage Books ed. |p New York |b Vintage Books |d 1979, c1978
The death and life of great American cities |c Jane Jacobs |p [New York] |b Random House |d [1961]
Watchmen |c Alan Moore, writer |c Dave Gibbons, illustrator |p New York |b DC Comics |d c1987
The voyage of the Beagle |c Charles Darwin |c annotated and with an introduction by Leonard Engel |p Garden City, N.Y. |b Doubleday |d 1962
Eats, shoots & leaves |s the zero tolerance approach to punctuation |c Lynne Truss |p London |b Profile Books |d 2003
The complete poems, 1927-1979 |c Elizabeth Bishop |p New York |b Farrar, Straus, Giroux |d c1983
