abigail abby abbie gail
abraham abe bram
agnes aggie nessie
albert al bert bertie
alexander alex alec sandy xander sasha
alexandra alex lexi sandra sandy sasha
alfred al alf alfie fred
alice ali allie
amanda mandy
andrew andy drew
ann anne anna annie nan nancy
anthony antony antonio tony
arthur art artie
barbara barb babs bobbie
beatrice bea trixie
benjamin ben benny benji
bernard bernie barney
bridget bridie biddy
caroline carolyn carrie caro
catherine katherine katharine kathryn cathy kathy kate katie kay kit kitty
charles charlie charley chuck chas
charlotte lottie charlie
christine christina chris chrissie tina
christopher chris kit
cynthia cindy
daniel dan danny
david dave davy
deborah debra deb debbie
dolores lola
donald don donnie
dorothy dorothea dot dottie dolly dora
douglas doug
edith edie
edward ed eddie ned ted teddy
eleanor elinor ellie nell nellie nora
elizabeth elisabeth eliza liz lizzie beth bess bessie betsy betty libby elsie
emily em emmy millie
eugene gene
evelyn evie
florence flo flossie florrie
frances fran fanny frankie
francis frank frankie
francisco paco pancho
frederick fredrick fred freddie fritz
gabriel gabe
geoffrey jeffrey geoff jeff
george georgie
gerald gerry jerry
gertrude gertie trudy
giuseppe beppe peppe
gregory greg
guadalupe lupe lupita
harold hal harry
harriet hattie
helen nell nellie lena
henry hank harry hal
herbert herb bert
isaac ike
isabel isabella isobel bella izzy
jacob jake
jacqueline jackie
james jim jimmy jamie
jane janie jenny
jennifer jen jenny
jessica jess jessie
johannes johann hans
john jack johnny
jonathan jon jonny
jose pepe
joseph joe joey
josephine jo josie
joshua josh
judith judy
kathleen kathy kate katie kay
kenneth ken kenny
kimberly kim
lawrence laurence larry laurie
leonard len lenny leo
lillian lil lily
louis lewis lou louie
louise louisa lou lulu
lucille lucy
madeline madeleine maddie
margaret maggie meg peg peggy marge margie madge daisy greta
martha marty mattie patsy
mary molly polly mae mamie
matilda tilly mattie
matthew matt matty
michael mike mikey mick mickey
mildred millie
nathaniel nathan nat nate
nicholas nicolas nick nicky
oliver ollie
olivia liv livvy
pamela pam
patricia pat patty patsy trish tricia
patrick pat paddy
peter pete
philip phillip phil pip
raymond ray
rebecca becky becca
richard dick rich richie rick ricky
robert bob bobby rob robbie bert
ronald ron ronnie
rose rosa rosie
rosemary rose rosie
samantha sam sammy
samuel sam sammy
sarah sara sally sadie
sophia sofia sophie
stephanie steph
stephen steven steve stevie
susan susanna suzanne sue susie suzy
theodore theo ted teddy
theresa teresa terry tess tessa
thomas tom tommy
timothy tim timmy
victoria vicky vicki tori
vincent vince vinny
virginia ginny ginger
walter walt wally
william will willie bill billy liam
winifred winnie
zachary zach zack
