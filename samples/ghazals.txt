# Couplets from well-known ghazals, all long out of copyright.

poet: Ġhālib
dil-e-nādāñ tujhe huā kyā hai
āḳhir is dard kī davā kyā hai

ham haiñ mushtāq aur vo bezār
yā ilāhī ye mājrā kyā hai

ham ko un se vafā kī hai ummīd
jo nahīñ jānte vafā kyā hai

jān tum par nisār kartā hūñ
maiñ nahīñ jāntā du'ā kyā hai

maiñ ne mānā ki kuchh nahīñ Ġhālib
muft hāth ā'e to burā kyā hai

poet: Ġhālib
ibn-e-maryam huā kare ko'ī
mere dukh kī davā kare ko'ī

bak rahā hūñ junūñ meñ kyā kyā kuchh
kuchh na samjhe ḳhudā kare ko'ī

na suno gar burā kahe ko'ī
na kaho gar burā kare ko'ī

jab tavaqqo hī uṭh ga'ī Ġhālib
kyūñ kisī kā gila kare ko'ī

poet: Ġhālib
har ek bāt pe kahte ho tum ki tū kyā hai
tumhīñ kaho ki ye andāz-e-guftugū kyā hai

jalā hai jism jahāñ dil bhī jal gayā hogā
kuredte ho jo ab rākh justujū kyā hai

ragoñ meñ dauṛte phirne ke ham nahīñ qā'il
jab āñkh hī se na ṭapkā to phir lahū kyā hai

poet: Ġhālib
ye na thī hamārī qismat ki visāl-e-yār hotā
agar aur jīte rahte yahī intizār hotā

tire va'de par jiye ham to ye jān jhūṭ jānā
ki ḳhushī se mar na jāte agar e'tibār hotā

ko'ī mere dil se pūchhe tire tīr-e-nīm-kash ko
ye ḳhalish kahāñ se hotī jo jigar ke pār hotā

poet: Ġhālib
ne gul-e-naġhma hūñ na parda-e-sāz
maiñ hūñ apnī shikast kī āvāz

tū aur ārā'ish-e-ḳham-e-kākul
maiñ aur andesha-hā-e-dūr-darāz

lāf-e-tamkīñ fareb-e-sāda-dilī
ham haiñ aur rāz-hā-e-sīna-gudāz

poet: Mīr
faqīrāna ā'e sadā kar chale
miyāñ ḳhush raho ham du'ā kar chale

jo tujh bin na jīne ko kahte the ham
so is ahd ko ab vafā kar chale

dikhā'ī diye yūñ ki be-ḳhud kiyā
hameñ āp se bhī judā kar chale

parastish kī yāñ tak ki ai but tujhe
nazar meñ sabhoñ kī ḳhudā kar chale

poet: Mīr
hastī apnī habāb kī sī hai
ye numā'ish sarāb kī sī hai

nāzukī us ke lab kī kyā kahiye
pañkhuṛī ik gulāb kī sī hai

Mīr un nīm-bāz āñkhoñ meñ
sārī mastī sharāb kī sī hai

poet: Momin
asar us ko zarā nahīñ hotā
ranj rāhat-fazā nahīñ hotā

tum mire pās hote ho goyā
jab ko'ī dūsrā nahīñ hotā

kyūñ sune arz-e-muztarib Momin
sanam āḳhir ḳhudā nahīñ hotā

poet: Zafar
lagtā nahīñ hai dil mirā ujṛe dayār meñ
kis kī banī hai ālam-e-nā-pā'edār meñ

kah do in hasratoñ se kahīñ aur jā baseñ
itnī jagah kahāñ hai dil-e-dāġh-dār meñ

kitnā hai bad-nasīb Zafar dafn ke liye
do gaz zamīn bhī na milī kū-e-yār meñ

poet: Dāġh
ġhazab kiyā tire va'de pe e'tibār kiyā
tamām rāt qayāmat kā intizār kiyā

kisī tarah jo na us but ne e'tibār kiyā
mirī vafā ne mujhe ḳhūb sharmsār kiyā

poet: Iqbāl
ḳhirad-mandoñ se kyā pūchhūñ ki merī ibtidā kyā hai
ki maiñ is fikr meñ rahtā hūñ merī intihā kyā hai

ḳhudī ko kar buland itnā ki har taqdīr se pahle
ḳhudā bande se ḳhud pūchhe batā terī razā kyā hai

poet: Iqbāl
jab ishq sikhātā hai ādāb-e-ḳhud-āgāhī
khulte haiñ ġhulāmoñ par asrār-e-shahanshāhī

attār ho rūmī ho rāzī ho ġhazālī ho
kuchh hāth nahīñ ātā be-āh-e-sahar-gāhī

ai tā'ir-e-lāhūtī us rizq se maut achchhī
jis rizq se ātī ho parvāz meñ kotāhī

# Two lines of this one are miscopied on purpose, to show how they're flagged.
poet: Ġhālib
ko'ī ummīd bar nahīñ ātī
ko'ī sūrat nazar nahīñ ātī

maut kā ek din mu'ayyan hai
nīñd kyūñ sārī rāt nahīñ ātī

āge ātī thī hāl-e-dil pe hañsī
ab kisī bāt par nahīñ ātī

ham vahāñ haiñ jahāñ se ham ko bhī
kuchh hamārī ḳhabar nahīñ aati

ka'be kis muñh se jāoge Ġhālib
sharm tum ko magar nahīñ ātī
